import random
import ./clipping
import ./drawing { box, outline_of, ring_of }
import ./outline { Point }
import ./sweep { find_fault }

// Returns the column, the row and the area of each cell that the roof overlaps.
fn cells_of(rings: [List<Point>], plan: Grid = Grid { cell_size: 10 }) -> List<(Int, Int, i128)> {
  var cells = List<(Int, Int, i128)>()
  for run in rasterize(outline_of([copy rings]), plan) {
    for i in 0..run.length { cells.push((run.column + i, run.row, run.area)) }
  }

  cells
}

test "a home that misses every cell's centre" {
  expect cells_of([box(1, 1, 3, 4)]) == [(0, 0, 6_000_000)]
  expect cells_of([box(-1, -1, 2, 3)])
    == [(-1, -1, 1_000_000), (0, -1, 2_000_000), (-1, 0, 3_000_000), (0, 0, 6_000_000)]
}

test "a cell that a roof only touches has none of it" {
  expect cells_of([box(0, 0, 10, 10)]) == [(0, 0, 100_000_000)]
  expect cells_of([ring_of([(0, 0), (20, 0), (0, 20)])])
    == [(0, 0, 100_000_000), (1, 0, 50_000_000), (0, 1, 50_000_000)]

  spiked = ring_of([(0, 0), (4, 0), (4, 4), (71, 33), (4, 4), (0, 4)])
  expect cells_of([spiked]) == [(0, 0, 16_000_000)]
}

test "an edge may end while one that's west of it is still being walked" {
  expect cells_of([ring_of([(0, 0), (8, 1), (20, 10)])]) == [(0, 0, 17_500_000), (1, 0, 12_500_000)]
}

test "a cell inside a courtyard has no roof" {
  cells = cells_of([box(0, 0, 30, 30), box(9, 10, 20, 20)])
  expect cells.filter(cell => cell.1 == 1) == [(0, 1, 90_000_000), (2, 1, 100_000_000)]
}

test "a corner that's clipped by far less than a square micrometre still counts" {
  sliver = ring_of([(-9999, 9998), (-9999, -9999), (9998, -9997)])
  near_miss = ring_of([(-9999, 9998), (-9999, -9999), (10_000, -9999)])
  plan = Grid { cell_size: 10_000 }
  expect cells_of([sliver], plan).last() == (0, 0, 1)
  expect cells_of([near_miss], plan).size == 3
}

test "scratch space follows the outline, and not the hundred million cells inside it" {
  plan = Grid { cell_size: 1 }
  (east, north) = each((10_000, 10_000), (2, 1))
  traced = outline_of([[box(0, 0, east, north)]])
  runs = rasterize(traced, plan)
  expect runs.sum(run => run.length) == east * north
  expect fragments_of(traced.edges, plan).size == 2 * north and runs.size == 2 * north
}

// Random corners within `spread` of the centre, with as many courtyards as happen to fit.
fn random_roof(edit rng: random.Rng, centre: Int, spread: Int) -> List<List<Point>> {
  var rings = List<List<Point>>()
  for _ in 0..60 {
    var ring = List<Point>()
    for _ in 0..if rings.is_empty() { 4 + rng.below(4) } else { 3 } {
      x = centre - spread + rng.below(2 * spread + 1)
      ring.push(Point { x, y: centre - spread + rng.below(2 * spread + 1) })
    }

    rings.push(ring)
    if find_fault(outline_of([copy rings])) is not none { _ = rings.pop() }
  }

  rings
}

test "every cell has just what clipping the roof to it leaves" (seed: u64) {
  set_time_limit(120s)
  var rng = random.new(seed)
  size = [1, 2, 3, 7, 1000, grid.max_cell_size][rng.below(6)]
  centre = (rng.below(3) - 1) * (grid.max_coordinate - 2 * size)
  plan = Grid {
    cell_size: size,
    origin_x: centre + rng.below(size),
    origin_y: centre - rng.below(size),
  }

  rings = random_roof(edit rng, centre, (1 + rng.below(4)) * size / 2)

  var expected = List<(Int, Int, i128)>()
  for row in -3..3 {
    for column in -3..3 {
      (west, south) = (plan.origin_x + column * size, plan.origin_y + row * size)
      area = clipping.area_in_square(rings, west, south, size)
      if area != 0 { expected.push((column, row, area)) }
    }
  }

  expect cells_of(rings, plan) == expected
}

test "the longest edges in the largest cells are still exact" {
  (far, size) = (grid.max_coordinate, grid.max_cell_size)
  rings = [ring_of([(-far, 1 - far), (far, far - 7), (3 - far, far)])]
  plan = Grid { cell_size: size, origin_x: far - 1, origin_y: 1 - far }
  runs = rasterize(outline_of([copy rings]), plan)
  expect runs.size > 60_000
  for i in 0..runs.size by 499 {
    run = runs[i]
    (west, south) = (far - 1 + run.column * size, 1 - far + run.row * size)
    expect run.area == clipping.area_in_square(rings, west, south, size)
  }
}
