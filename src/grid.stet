// The planning grid, and the units that everything is measured in.

// Lengths are in millimetres. These two limits keep the products in a walk within 128 bits. The
// first is 100,000 km, which is more than any map of the Earth needs, and the second is 10 km.
pub const max_coordinate = 100_000_000_000
pub const max_cell_size = 10_000_000

pub type Coordinate = Int where -max_coordinate <= it <= max_coordinate
pub type CellSize = Int where 1 <= it <= max_cell_size

// Areas are in square micrometres, so that even a cell of one millimetre has a million parts.
pub const area_per_square_mm = 1_000_000
pub type CellArea = i128 where 0 <= it <= 100_000_000_000_000_000_000

// A roof covers `area` in each of `length` cells of a row, from `column` eastward. The inside of a
// large roof takes one run for each row, however wide it is.
pub data Run { row: Int, column: Int, length: Size, area: CellArea }
