// The totals of every cell. Only the parts of the grid that have a roof take any memory.

pub data Totals { buildings: Int = 0, residents: Int = 0, area: i128 = 0 }

pub fn Totals.add(edit self, other: Totals) {
  @buildings += other.buildings
  @residents += other.residents
  @area += other.area
}

// Neighbours in a row are kept together, so that a small roof's cells share a few cache lines.
const strip_length = 8

pub type Tally {
  // By row, and then by the column where the strip starts.
  rows: Map<Int, Map<Int, [Totals; strip_length]>> = Map(),
}

pub fn Tally.new() -> Tally { Tally {} }

pub fn Tally.add(edit self, column: Int, row: Int, totals: Totals) {
  offset = column.floor_mod(strip_length)
  edit strips = @rows.get_or_insert_by(row, () => Map())
  edit strip = strips.get_or_insert_by(column - offset, () => [Totals {}; strip_length])
  strip[offset].add(totals)
}

// Passes on the column, row and totals of each cell that has a building, in the order that a map is
// read: from north to south, and from west to east.
pub fn Tally.each_cell<E>(self, visit: fn(Int, Int, Totals) fails E) {
  for row in reverse @rows.keys().sorted() {
    strips = @rows.get(row) else panic("the key came from this map")
    for first_column in strips.keys().sorted() {
      strip = strips.get(first_column) else panic("the key came from this map")
      for offset, totals in strip {
        if totals.buildings > 0 { visit(first_column + offset, row, totals) }
      }
    }
  }
}

test "cells add up, and come out in reading order" (cells: List<(i8, Bool, u8)>) {
  var tally = Tally(), model = Map<(Int, Int), Totals>()
  for (x, is_south, n) in cells {
    (column, row) = (Int(x) % 20, -Int(is_south))
    tally.add(column, row, Totals { buildings: 1, residents: n, area: 7 })
    before = model.get((-row, column)) else Totals {}
    model[(-row, column)] = Totals {
      buildings: before.buildings + 1,
      residents: before.residents + n,
      area: before.area + 7,
    }
  }

  var found = List<((Int, Int), Totals)>()
  tally.each_cell((column, row, totals) => found.push(((-row, column), totals)))
  expect found == model.map((key, totals) => (key, totals)).sorted_by(entry => entry.0)
}
