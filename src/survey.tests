import ./clipping
import ./outline { Point }

type Near = Int where -6 <= it <= 6
type Corners = List<(Near, Near)> where 3 <= it.size <= 5
type SmallCell = Int where 1 <= it <= 8

fn ring_of(corners: Corners) -> List<Point> { corners.map(((x, y)) => Point { x, y }) }

fn Survey.add_ring(edit self, line: Int, corners: Corners, residents: Residents) {
  var traced = Outline()
  traced.add_ring(ring_of(corners), :roof)
  @add(Building { id: "home", line, residents }, traced)
}

fn Survey.all_cells(self) -> List<(Int, Int, Totals)> {
  var all = List<(Int, Int, Totals)>()
  @cells.each_cell((column, row, totals) => all.push((column, row, totals)))
  all
}

test "residents live only under their roof, and in proportion to it" (
  corners: Corners,
  residents: Residents,
  size: SmallCell,
) {
  var survey = Survey(Grid { cell_size: size })
  survey.add_ring(1, corners, residents)
  total = survey.all_cells().sum(cell => cell.2.area)
  for (column, row, totals) in survey.all_cells() {
    area = clipping.area_in_square([ring_of(corners)], column * size, row * size, size)
    expect area > 0 and totals.area == area and totals.buildings == 1
    expect (totals.residents * total - residents * area).abs() < total
  }
}

test "everyone is in a cell or on the list, and the list leaves no trace in the cells" (
  buildings: List<(Corners, Residents)>,
  size: SmallCell,
) {
  var survey = Survey(Grid { cell_size: size })
  for line, (corners, residents) in buildings { survey.add_ring(line, corners, residents) }
  expect survey.all_cells().sum(cell => cell.2.residents) == survey.counted.residents
  expect survey.counted.buildings + survey.left_out.size == buildings.size
  expect survey.counted.residents + survey.left_out.sum(building => building.residents)
    == buildings.sum(building => building.1)

  // The order is reversed, to show that nothing carries over from one building to the next.
  var without = Survey(Grid { cell_size: size })
  for line, (corners, residents) in reverse buildings {
    if survey.left_out.any(building => building.line == line) { continue }
    without.add_ring(line, corners, residents)
  }

  expect without.all_cells() == survey.all_cells() and without.counted == survey.counted
}

test "the smallest roof in the largest cell is counted, and a bow tie is listed" {
  var survey = Survey(Grid { cell_size: grid.max_cell_size })
  survey.add_ring(1, [(1, 1), (2, 1), (1, 2)], 5)
  survey.add_ring(2, [(0, 0), (6, 5), (6, 0), (0, 1)], 3)
  expect survey.all_cells() == [(0, 0, Totals { buildings: 1, residents: 5, area: 500_000 })]
  expect survey.left_out == [LeftOut { id: "home", line: 2, residents: 3, fault: :crosses_itself }]
}
