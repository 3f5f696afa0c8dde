// The planning grid, and the units that everything is measured in.

// Lengths are in millimetres. These two limits keep the products in a walk within 128 bits. The
// first is 100,000 km, which is more than any map of the Earth needs, and the second is 10 km.
pub const max_coordinate = 100_000_000_000
pub const max_cell_size = 10_000_000

pub type Coordinate = Int where -max_coordinate <= it <= max_coordinate
pub type CellSize = Int where 1 <= it <= max_cell_size

// No outline can be wider than this.
pub const max_width = 2 * max_coordinate

// Areas are in square micrometres, so that even a cell of one millimetre has a million parts.
pub const area_per_square_mm = 1_000_000
pub type CellArea = i128 where 0 <= it <= 100_000_000_000_000_000_000

// Square cells that go on in every direction. The origin is the south-west corner of the cell in
// column 0 and row 0. Columns count eastward, and rows northward.
pub data Grid { cell_size: CellSize, origin_x: Coordinate = 0, origin_y: Coordinate = 0 }

pub fn Grid.column_of(self, x: Int) -> Int { (x - @origin_x).floor_div(@cell_size) }
pub fn Grid.row_of(self, y: Int) -> Int { (y - @origin_y).floor_div(@cell_size) }
pub fn Grid.west_of(self, column: Int) -> Int { @origin_x + column * @cell_size }
pub fn Grid.south_of(self, row: Int) -> Int { @origin_y + row * @cell_size }
pub fn Grid.cell_area(self) -> CellArea { i128(@cell_size) * @cell_size * area_per_square_mm }

// A rectangle of cells, by its first and last columns and rows.
pub data Frame { west: Int, south: Int, east: Int, north: Int } where west <= east, south <= north

// The cells that a rectangle overlaps. It must have some area.
pub fn Grid.frame_of(self, west: Int, south: Int, east: Int, north: Int) -> Frame {
  Frame {
    west: @column_of(west),
    south: @row_of(south),
    east: @column_of(east - 1),
    north: @row_of(north - 1),
  }
}

pub fn Frame.columns(self) -> Int { @east - @west + 1 }
pub fn Frame.rows(self) -> Int { @north - @south + 1 }

pub fn Frame.has(self, column: Int, row: Int) -> Bool {
  @west <= column <= @east and @south <= row <= @north
}

// The smallest frame around this one and the other, if there's one.
pub fn Frame.join(self, other: Frame?) -> Frame {
  Frame { west, south, east, north } = other else return self
  Frame {
    west: min(@west, west),
    south: min(@south, south),
    east: max(@east, east),
    north: max(@north, north),
  }
}

// A roof covers `area` in each of `length` cells of a row, from `column` eastward. The inside of a
// large roof takes one run for each row, however wide it is.
pub data Run { row: Int, column: Int, length: Size, area: CellArea }

// How many of a cell's `parts` equal parts an area covers. It's rounded up, so that a small roof
// never shows as no roof.
pub fn Grid.parts_covered(self, area: i128, parts: Int) -> i128 {
  (area * parts + @cell_area() - 1) / @cell_area()
}
