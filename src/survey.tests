import random
import ./clipping
import ./drawing { box }
import ./outline { Point }
import ./wkt

type Near = Int where -6 <= it <= 6
type Corners = List<(Near, Near)> where 3 <= it.size <= 5
type SmallCell = Int where 1 <= it <= 8

// A step between generated corners is so many millimetres each way.
fn scaled(corners: Corners, east: Int = 1, north: Int = 1) -> List<Point> {
  corners.map(((x, y)) => Point { x: east * x, y: north * y })
}

fn Survey.add_ring(edit self, line: Int, corners: Corners, residents: Residents) {
  var traced = Outline()
  traced.add_ring(scaled(corners), :roof)
  @add(Building { id: "home", line, residents }, :in_metres(traced))
}

fn Survey.all_cells(self) -> List<(Int, Int, Totals)> {
  var all = List<(Int, Int, Totals)>()
  @cells.each_cell((column, row, totals) => all.push((column, row, totals)))
  all
}

test "residents live only under their roof, and in proportion to it" (
  corners: Corners,
  residents: Residents,
  size: SmallCell,
) {
  var survey = Survey(Grid { cell_size: size })
  survey.add_ring(1, corners, residents)
  total = survey.all_cells().sum(cell => cell.2.area)
  for (column, row, totals) in survey.all_cells() {
    area = clipping.area_in_square([scaled(corners)], column * size, row * size, size)
    expect area > 0 and totals.area == area and totals.buildings == 1
    expect (totals.residents * total - residents * area).abs() < total
  }
}

test "everyone is in a cell or on the list, and the list leaves no trace in the cells" (
  buildings: List<(Corners, Residents)>,
  size: SmallCell,
) {
  var survey = Survey(Grid { cell_size: size })
  for line, (corners, residents) in buildings { survey.add_ring(line, corners, residents) }
  expect survey.all_cells().sum(cell => cell.2.residents) == survey.counted.residents
  expect survey.counted.buildings + survey.left_out.size == buildings.size
  expect survey.counted.residents + survey.left_out.sum(building => building.residents else 0)
    == buildings.sum(building => building.1)

  // The order is reversed, to show that nothing carries over from one building to the next.
  var without = Survey(Grid { cell_size: size })
  for line, (corners, residents) in reverse buildings {
    if survey.left_out.any(building => building.line == line) { continue }
    without.add_ring(line, corners, residents)
  }

  expect without.all_cells() == survey.all_cells() and without.counted == survey.counted
}

test "the smallest roof in the largest cell is counted, and a bow tie is listed" {
  var survey = Survey(Grid { cell_size: grid.max_cell_size })
  survey.add_ring(1, [(1, 1), (2, 1), (1, 2)], 5)
  survey.add_ring(2, [(0, 0), (6, 5), (6, 0), (0, 1)], 3)
  expect survey.all_cells() == [(0, 0, Totals { buildings: 1, residents: 5, area: 500_000 })]
  expect survey.left_out == [LeftOut { id: "home", line: 2, residents: 3, fault: :crosses_itself }]
}

test "outlines may span just as many cells as the limit" {
  var survey = Survey(Grid { cell_size: 2 }, max_span: 6)
  survey.add_ring(1, [(-2, -2), (0, -2), (-2, 0)], 1)
  survey.add_ring(2, [(2, 0), (4, 0), (4, 2)], 1)
  expect survey.add_ring(3, [(0, 0), (1, 0), (0, 3)], 1) fails TooWide {
    line: 3,
    span: Frame { west: -1, south: -1, east: 1, north: 1 },
  }
}

// What each cell holds, by column and row.
fn Survey.by_cell(self) -> Map<(Int, Int), Totals> {
  Map.of(@all_cells(), ((column, row, totals)) => ((column, row), totals))
}

fn clipped_areas(parts: [drawing.Part], plan: Grid) -> Map<(Int, Int), i128> {
  var areas = Map<(Int, Int), i128>()
  size = plan.cell_size
  for row in -40 / size - 2..=40 / size {
    for column in -40 / size - 2..=40 / size {
      (west, south) = (plan.origin_x + column * size, plan.origin_y + row * size)
      area = clipping.area_of_parts(parts, west, south, size)
      if area != 0 { areas[(column, row)] = area }
    }
  }

  areas
}

test "buildings with parts and courtyards reach just the cells under their roofs" (seed: u64) {
  set_time_limit(120s)
  var rng = random.new(seed)
  size = [4, 7, 10, 25, 100][rng.below(5)]
  var survey =
    Survey(Grid { cell_size: size, origin_x: rng.below(size), origin_y: rng.below(size) })
  for line in 0..3 {
    var parts = drawing.sound_building(edit rng)
    is_tangled = rng.below(4) == 0
    if is_tangled { drawing.tangle(edit rng, edit parts) }
    residents = rng.below([3, 500, shares.max_residents][rng.below(3)] + 1)

    before = copy survey
    traced = wkt.parse(drawing.as_wkt(parts))
    survey.add(Building { id: "home", line, residents }, :in_metres(traced))
    if is_tangled {
      listed = LeftOut { id: "home", line, residents, fault: :crosses_itself }
      expect survey.left_out == before.left_out + [listed]
      expect survey.all_cells() == before.all_cells() and survey.counted == before.counted
      continue
    }

    var counted = copy before.counted
    counted.add(Totals {
      buildings: 1,
      residents,
      area: clipping.area_of_parts(parts, -50, -50, 100),
    })

    expect survey.counted == counted and survey.left_out == before.left_out

    (areas, now) = (clipped_areas(parts, survey.grid), survey.by_cell())
    total = areas.values().sum()
    var expected = before.by_cell(), placed = 0
    for cell, area in areas {
      edit totals = expected.get_or_insert(cell, Totals {})
      share = (now.get(cell)?.residents else 0) - totals.residents
      expect (share * total - residents * area).abs() < total
      totals.add(Totals { buildings: 1, residents: share, area })
      placed += share
    }

    expect now == expected and placed == residents
  }
}

// Takes metres along a house's front wall and in from it, and turns them to the house's bearing.
fn ring_at(corners: [(F64, F64)], bearing: F64, east: F64) -> Text {
  texts = (corners + [corners[0]]).map(((along, depth)) => {
    x = east + along * bearing.cos() - depth * bearing.sin()
    y = 9_854_000.0 + along * bearing.sin() + depth * bearing.cos()
    "{x.to_fixed(7)} {y.to_fixed(7)}"
  })

  "({texts.join(",")})"
}

test "a house is counted at any bearing, whatever is snapped to its wall" (seed: u64) {
  var rng = random.new(seed)
  (bearing, east) = (7.0 * rng.float(), 253_000.0 + rng.float())
  stops = List.filled_by(5, i => 2.0 * F64(i) + 0.5 + rng.float())
  house = ring_at([(0.0, 0.0), (10.0, 0.0), (10.0, 8.0), (0.0, 8.0)], bearing, east)

  // Each is 2 m deep. A courtyard may touch the wall at a point, or share a stretch of it.
  var own: List<Text> = [house], lean_tos = "", area = 80.0
  for i in 0..=rng.below(4) {
    (from, to) = (stops[i], stops[i + 1] - 0.1)
    match rng.below(3) {
      0 => {
        own.push(ring_at([(from, 0.0), (to, 2.0), (from, 2.0)], bearing, east))
        area -= to - from
      }
      1 => {
        own.push(ring_at([(from, 0.0), (to, 0.0), (to, 2.0), (from, 2.0)], bearing, east))
        area -= 2.0 * (to - from)
      }
      else => {
        lean_to = ring_at([(from, 0.0), (to, 0.0), (to, -2.0), (from, -2.0)], bearing, east)
        lean_tos.add(",({lean_to})")
        area += 2.0 * (to - from)
      }
    }
  }

  var survey = Survey(Grid { cell_size: 3000 })
  traced = wkt.parse("MULTIPOLYGON (({own.join(",")}){lean_tos})")
  survey.add(Building { id: "home", line: 2, residents: 9 }, :in_metres(traced))
  expect survey.left_out.is_empty() and survey.counted.residents == 9

  // Rounding moves under 72 m of walls by under 0.71 mm, and bending moves 10 m by up to 2 mm.
  expect (F64(survey.counted.area) / 1e12 - area).abs() < 0.072
}

test "the bent outline is the roof for every area and share" {
  courtyard = "(0.005 -0.002,0.007 0.004,0.003 0.004,0.005 -0.002)"
  var snapped = Survey(Grid { cell_size: 3 }), by_hand = copy snapped
  home = Building { id: "home", line: 2, residents: 1000 }
  snapped.add(home, tracing.from_wkt("POLYGON ((0 0,0.01 0,0.01 0.01,0 0.01,0 0),{courtyard})"))
  by_hand.add(
    home,
    tracing.from_wkt("POLYGON ((0 0,0.005 -0.002,0.01 0,0.01 0.01,0 0.01,0 0),{courtyard})"),
  )
  expect snapped.counted.area == 98_000_000 and snapped.counted == by_hand.counted
  expect snapped.all_cells() == by_hand.all_cells()
}

test "a total that would overflow is refused" {
  var survey = Survey(Grid { cell_size: 1000 })
  survey.all_residents = Int.max_value() - 1
  traced = tracing.from_wkt(each("POLYGON ((0 0,4 0,4 3,0 0))", "POINT (1 2)"))
  survey.add(Building { id: "a", line: 2, residents: 1 }, traced)
  expect survey.add(Building { id: "b", line: 3, residents: 1 }, traced) fails BadResidents {
    line: 3,
    problem: :large_total,
  }
}

test "an estimate is shared as a given count is, and its cells are those that it fills alone" (
  buildings: List<(Corners, Residents?)>,
  per_person: AreaPerPerson,
) {
  set_time_limit(120s)
  var survey = Survey(Grid { cell_size: 30_000 }, area_per_person: per_person)
  var filled_in = Survey(survey.grid), blanks = Survey(survey.grid)
  for line, (corners, given) in buildings {
    var traced = Outline()
    traced.add_ring(scaled(corners, east: 7001, north: 9001), :roof)
    survey.add(Building { id: "home", line, residents: given }, :in_metres(traced))

    people = F64(traced.twice_area) / (2000.0 * F64(per_person))
    guess = max(people.round().to_int() else panic("it's small"), 1)
    building = Building { id: "home", line, residents: given else guess }
    filled_in.add(building, :in_metres(traced))
    if given is none { blanks.add(building, :in_metres(traced)) }
  }

  var expected = filled_in.by_cell()
  for cell, totals in blanks.by_cell() {
    expected.get_or_insert(cell, Totals {}).estimated = totals.residents
  }

  expect survey.by_cell() == expected
  expect survey.counted == Totals { ..filled_in.counted, estimated: blanks.counted.residents }
  expect survey.buildings_estimated == blanks.counted.buildings
  expect survey.left_out.all(row => row.residents == buildings[row.line].1)
}

fn Survey.add_blank(edit self, text: Str) {
  @add(Building { id: "home", line: 2, residents: none }, tracing.from_wkt(text))
}

test "an estimate goes by the bent roof" {
  var survey = Survey(Grid { cell_size: 100_000 }, area_per_person: 100)
  survey.add_blank("POLYGON ((0 0,400 0,400 10,0 10,0 0),(5 -0.002,7 4,3 4,5 -0.002))")
  expect survey.counted.residents == 39_924  // Four of them are under the bend.
}

test "estimates have the limits of given counts" {
  var survey = Survey(Grid { cell_size: grid.max_cell_size }, area_per_person: 100)
  survey.add_blank("POLYGON ((0 0,400000 0,0 500000,0 0))")
  expect survey.counted.estimated == shares.max_residents
  expect survey.add_blank("POLYGON ((0 0,400000 0,0 500000,0 1,-0.1 0,0 0))") fails BadResidents {
    line: 2,
    problem: :large_estimate,
  }

  survey.all_residents = Int.max_value() - 4
  expect survey.add_blank("POLYGON ((0 0,1 0,0 1,0 0))") fails BadResidents {
    line: 2,
    problem: :large_total,
  }
}

// A plain version of the sharing, which goes a cell at a time. The areas are by column and row.
fn plain_shares(areas: Map<(Int, Int), i128>, residents: Residents) -> Map<(Int, Int), Int> {
  total = areas.values().sum()
  var people = Map<(Int, Int), Int>(), ties = Map<i128, List<(Int, Int)>>()
  for cell in areas.keys().sorted_by(((column, row)) => (row, column)) {
    due = residents * (areas.get(cell) else panic("the key came from this map"))
    people[cell] = Int(due / total)
    ties.get_or_insert(due % total, []).push(cell)
  }

  var spare = residents - people.values().sum()
  for tie in reverse ties.entry_list().sorted_by(entry => entry.key) {
    (cells, last) = (tie.value, min(spare, tie.value.size))
    var given = 0
    for at, cell in cells {
      // Someone more is due once even spacing is half a person ahead.
      if 2 * last * (at + 1) >= (2 * given + 1) * cells.size {
        people.get_or_insert(cell, 0) += 1
        given += 1
      }
    }

    spare -= last
  }

  people
}

// Walls that run along the grid make many cells tie, in runs of any length.
fn boxy_building(edit rng: random.Rng) -> List<drawing.Part> {
  List.filled_by(1 + rng.below(2), plot => {
    (west, south) = (38 * plot - 38 + rng.below(5), rng.below(20) - 30)
    (east, north) = (west + 12 + rng.below(20), south + 12 + rng.below(30))
    var part: drawing.Part = [box(west, south, east, north)]
    if rng.below(2) == 0 { part.push(box(west + 4, south + 4, east - 7, north - 4)) }
    part
  })
}

test "the largest remainders are rounded up, and ties are spaced evenly from the south-west" (
  seed: u64,
) {
  set_time_limit(120s)
  var rng = random.new(seed)
  size = [3, 4, 7, 10][rng.below(4)]
  plan = Grid { cell_size: size, origin_x: rng.below(size), origin_y: rng.below(size) }
  parts = if rng.below(3) == 0 { drawing.sound_building(edit rng) } else { boxy_building(edit rng) }
  residents = rng.below([10, 500, shares.max_residents][rng.below(3)] + 1)

  var survey = Survey(plan)
  survey.add(Building { id: "home", line: 2, residents }, tracing.from_wkt(drawing.as_wkt(parts)))
  expect Map.of(survey.all_cells(), ((column, row, totals)) => ((column, row), totals.residents))
    == plain_shares(clipped_areas(parts, plan), residents)
}

// A plain version of the rule for eaves, which drops them and shares the rest as usual.
fn shares_without_eaves(
  areas: Map<(Int, Int), i128>,
  residents: Residents,
  limit: i128,
) -> Map<(Int, Int), Int> {
  var others = copy areas
  others.retain((_, area) => area >= limit)
  plain_shares(if others.is_empty() { areas } else { others }, residents)
}

test "each building's eaves are passed over, and nothing but its shares changes" (seed: u64) {
  set_time_limit(120s)
  var rng = random.new(seed)
  size = [4, 7, 10, 25, 100][rng.below(5)]
  plan = Grid { cell_size: size, origin_x: rng.below(size), origin_y: rng.below(size) }
  buildings = List.filled_by(3, _ => drawing.sound_building(edit rng))

  // The limit is just some cell's roof, or a square micrometre more.
  some_areas = clipped_areas(buildings[0], plan).values()
  limit = some_areas[rng.below(some_areas.size)] + rng.below(2)

  var survey = Survey(plan, eave_limit: limit), plain = Survey(plan)
  var expected = Map<(Int, Int), Totals>(), passed_over = 0
  for line, parts in buildings {
    residents = rng.below([3, 500, shares.max_residents][rng.below(3)] + 1)
    traced = wkt.parse(drawing.as_wkt(parts))
    survey.add(Building { id: "home", line, residents }, :in_metres(traced))
    plain.add(Building { id: "home", line, residents }, :in_metres(traced))

    areas = clipped_areas(parts, plan)
    people = shares_without_eaves(areas, residents, limit)
    for cell, area in areas {
      share = people.get(cell) else 0
      expected.get_or_insert(cell, Totals {}).add(Totals { buildings: 1, residents: share, area })
      if area < limit and (residents == 0 or not people.has(cell)) { passed_over += 1 }
    }

    expect survey.by_cell() == expected and survey.eaves_passed_over == passed_over
    expect survey.counted == plain.counted and plain.eaves_passed_over == 0
  }
}

test "a building that has no eave, or nothing else, is shared as it is without a limit" (
  corners: Corners,
  residents: Residents,
  size: SmallCell,
) {
  var plain = Survey(Grid { cell_size: size })
  plain.add_ring(1, corners, residents)
  areas = plain.all_cells().map(cell => cell.2.area)
  var survey = Survey(plain.grid, eave_limit: each(areas.min() else 1, (areas.max() else 1) + 1))
  survey.add_ring(1, corners, residents)
  expect survey.all_cells() == plain.all_cells()
}

test "an eave is judged by the bent roof" {
  var survey = Survey(Grid { cell_size: 10 }, eave_limit: 10_000_001)
  courtyard = "(0.005 -0.002,0.007 0.004,0.003 0.004,0.005 -0.002)"
  traced = wkt.parse("POLYGON ((0 0,0.01 0,0.01 0.01,0 0.01,0 0),{courtyard})")
  survey.add(Building { id: "home", line: 2, residents: 1000 }, :in_metres(traced))
  expect survey.all_cells().map(cell => (cell.1, cell.2.residents)) == [(0, 1000), (-1, 0)]
  expect survey.eaves_passed_over == 1
}
