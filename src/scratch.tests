// The scratch space for a roof grows with its outline, and not with the grid or the other roofs.
//
// These tests run the real steps under a limit on all the memory that they allocate, so they also
// see a list that's added later.
import random
import sim
import tasks
import ./buildings { Building }
import ./csv_rows { BuildingReader }
import ./drawing { ring_of }
import ./grid { Grid }
import ./outline { Outline }
import ./raster { rasterize }
import ./shares
import ./survey { Survey }
import ./sweep { find_fault }
import ./tracing

fn with_memory(bytes: Int, work: fn()) {
  tasks.isolated(limits: tasks.Limits { memory: bytes }, work)
}

test "the limit is enforced, so the tests below can fail" {
  sim.allow_panics(1)
  expect with_memory(100_000, () => {
    var cells = List<Int>()
    for cell in 0..50_000 { cells.push(cell) }
  }) fails tasks.StopReport { reason: :memory, .. }
}

test "a slanted roof is walked and shared in memory that follows its edges" {
  set_time_limit(120s)
  r = each(30, 300, 3000)
  origin = each(0, grid.max_coordinate)
  var traced = Outline()
  traced.add_ring(ring_of([(-r, 0), (1, -r), (r, 3), (-2, r)]), :roof)
  traced.add_ring(ring_of([(-r / 2, 1), (r / 2, -1), (0, r / 2)]), :courtyard)

  // The largest has 33,000 cells along its edges, and 15 million inside.
  cells_along = 11 * r
  with_memory(400 * cells_along, () => {
    runs = rasterize(traced, Grid { cell_size: 1, origin_x: origin, origin_y: -origin })
    expect runs.sum(run => run.length) > 3 * r * r / 2
    expect shares.share_out(1_000_000_007, runs).sum(share => share.in_first(share.cells))
      == 1_000_000_007
  })
}

test "the sweep's memory follows the corners, however far apart they are" {
  set_time_limit(120s)
  teeth = each(20, 400)
  length = each(9, grid.max_coordinate)

  // Every tooth stands beside every other, and each starts and ends at its own level.
  var comb = ring_of([(3 * teeth, -teeth - 1), (-1, -teeth - 1)])
  for i in 0..teeth {
    comb.append(ring_of([(3 * i, -i), (3 * i + 1, length - i % 7), (3 * i + 2, -i)]))
  }

  var traced = Outline()
  traced.add_ring(comb, :roof)
  with_memory(300 * comb.size, () => { expect find_fault(traced) is none })
}

test "a long file takes no more memory than a short one on the same cells" {
  set_time_limit(120s)
  var rng = random.new(1)
  lines = List.filled_by(20, i => "{i},7,\"{drawing.as_wkt(drawing.sound_building(edit rng))}\"")
  buildings = each(20, 5000)
  with_memory(40_000, () => {
    var survey = Survey(Grid { cell_size: 25 }), reader = BuildingReader()
    for i in -1..buildings {
      line = if i < 0 { "id,residents,wkt" } else { lines[i % lines.size] }
      reader.add_line(line, (building, text) => survey.add(building, tracing.from_wkt(text)))
    }

    expect survey.counted.residents == 7 * buildings
  })
}

test "a large roof's scratch space isn't kept for the small ones after it" {
  var large = Outline(), small = Outline()
  large.add_ring(ring_of([(0, 0), (2, 0), (2, 2), (2, 5000), (2, 2), (0, 2)]), :roof)
  small.add_ring(ring_of([(0, 0), (2, 0), (2, 2)]), :roof)
  with_memory(4_000_000, () => {
    var survey = Survey(Grid { cell_size: 1 })
    survey.add(Building { id: "large", line: 2, residents: 7 }, :in_metres(large))
    survey.add(Building { id: "small", line: 3, residents: 7 }, :in_metres(small))
    expect_room_for(3_900_000)
    survey.add(Building { id: "small", line: 4, residents: 7 }, :in_metres(small))
    expect survey.counted.residents == 21
  })
}

fn expect_room_for(bytes: Size) { expect "x".repeat(bytes).count("x") == bytes }

test "no kind of large outline leaves more behind than the buffers for its line" {
  set_time_limit(120s)
  levels = List.filled_by(4000, i => 2 * i + 1)
  huts = levels.map(y => "(1 {y},2 {y},1 {y + 1},1 {y})")
  saw = levels.map(y => "2 {y},3 {y + 1}").join(",")
  large = each(
    "POLYGON ((0 0,{saw},0 9000,0 0))",                              // Many corners.
    "POLYGON ((0 0,{saw},0 9000,1 9001,1 9000,0 9001,0 0))",         // It's left out.
    "POLYGON ((0 0,3 0,3 9000,0 9000,0 0),{huts.join(",")})",        // Many courtyards.
    "POLYGON ((0 0,{saw},0 9000,0 0),(-0.001 5,1 5,1 6,-0.001 5))",  // It's bent.
    "POLYGON ((0 0,{saw},0 9000,0 0),(1 1,2 2))",                    // It can't be read.
    "MULTIPOLYGON (({huts.join("),(")}))",                           // Many parts.
    "POLYGON ((0 0,2 0,2 2,9000000 40000000,2 2,0 2,0 0))",          // A long walk.
  )
  small = "POLYGON ((0 0,2 0,2 2,0 0))"
  lines = [large, small].map(text => "home,7,\"{text}\"")
  with_memory(8_000_000, () => {
    var survey = Survey(Grid { cell_size: 5_000_000 }), reader = BuildingReader()
    reader.add_line("id,residents,wkt", (_, _) => {})
    for line in lines {
      reader.add_line(line, (building, text) => survey.add(building, tracing.from_wkt(text)))
    }

    expect_room_for(8_000_000 - 20_000 - 3 * large.size)
    reader.add_line(lines[1], (building, text) => survey.add(building, tracing.from_wkt(text)))
    expect survey.counted.buildings + survey.left_out.size == 3
  })
}

test "a second look takes memory that follows the outline, though every wall is near every corner" {
  set_time_limit(120s)
  parts = each(500, 2000)
  var traced = Outline()
  for i in 0..parts {
    traced.add_ring(ring_of([(10 * i, 0), (200_000 + 10 * i, 0), (100_000, 9000)]), :roof)
  }

  with_memory(20_000_000, () => {
    var survey = Survey(Grid { cell_size: 10_000 })
    survey.add(Building { id: "stack", line: 2, residents: 7 }, :in_metres(traced))
    expect survey.left_out.map(building => building.fault) == [:rings_clash]
  })
}
