// The totals of every cell. Only the parts of the grid that have a roof take any memory.
import ./overlap { Cell }

// `estimated` is how many of the residents come from estimates.
pub data Totals { buildings: Int = 0, residents: Int = 0, estimated: Int = 0, area: i128 = 0 }

pub fn one_building(residents: Int, area: i128, is_estimate: Bool) -> Totals {
  Totals { buildings: 1, residents, estimated: if is_estimate { residents } else { 0 }, area }
}

pub fn Totals.add(edit self, other: Totals) {
  @buildings += other.buildings
  @residents += other.residents
  @estimated += other.estimated
  @area += other.area
}

// Neighbours in a row are kept together, so that a small roof's cells share a few cache lines.
const strip_length = 8

type Strip = [Totals; strip_length]
type Row = Map<Int, Strip>  // By the column where the strip starts.

pub type Tally { rows: Map<Int, Row> = Map() }

// What a cell holds.
pub spec fn Tally.at(self, cell: Cell) -> Totals {
  if @rows.get(cell.row) is some(strips) { in_row(strips, cell.column) } else { Totals {} }
}

spec fn in_row(strips: Row, column: Int) -> Totals {
  offset = column.floor_mod(strip_length)
  if strips.get(column - offset) is some(strip) { strip[offset] } else { Totals {} }
}

// The residents of all the cells.
pub spec fn Tally.residents(self) -> Int { @rows.entry_list().sum(row => residents_in(row.value)) }

spec fn residents_in(strips: Row) -> Int {
  strips.entry_list().sum(strip => strip.value.sum(totals => totals.residents))
}

pub spec fn Tally.estimated(self) -> Int { @rows.entry_list().sum(row => estimated_in(row.value)) }

spec fn estimated_in(strips: Row) -> Int {
  strips.entry_list().sum(strip => strip.value.sum(totals => totals.estimated))
}

pub spec fn Totals.is_sum_of(self, a: Totals, b: Totals) -> Bool {
  @buildings == a.buildings + b.buildings
    and @residents == a.residents + b.residents
    and @estimated == a.estimated + b.estimated
    and @area == a.area + b.area
}

pub fn Tally.new() -> Tally {
  claim result.residents() == 0 and result.estimated() == 0
  claim every cell: Cell { result.at(cell) == Totals {} }

  Tally {}
}

pub fn Tally.add(edit self, column: Int, row: Int, totals: Totals) {
  claim @residents() == (old self).residents() + totals.residents
  claim @estimated() == (old self).estimated() + totals.estimated
  claim @at(Cell { column, row }).is_sum_of((old self).at(Cell { column, row }), totals)
  claim every other: Cell {
    other == Cell { column, row } or @at(other) == (old self).at(other)
  }

  edit strips = @rows.get_or_insert_by(row, () => Map())
  add_to_row(edit strips, column, totals)
}

fn add_to_row(edit strips: Row, column: Int, totals: Totals) {
  claim residents_in(strips) == residents_in(old strips) + totals.residents
  claim estimated_in(strips) == estimated_in(old strips) + totals.estimated
  claim in_row(strips, column).is_sum_of(in_row(old strips, column), totals)
  claim every other: Cell {
    other.column == column or in_row(strips, other.column) == in_row(old strips, other.column)
  }

  offset = column.floor_mod(strip_length)
  edit strip = strips.get_or_insert_by(column - offset, () => [Totals {}; strip_length])
  strip[offset].add(totals)
}

// Passes on the column, row and totals of each cell that has a building, in the order that a map is
// read: from north to south, and from west to east.
pub fn Tally.each_cell<E>(self, visit: fn(Int, Int, Totals) fails E) {
  for row in reverse @rows.keys().sorted() {
    strips = @rows.get(row) else panic("the key came from this map")
    for first_column in strips.keys().sorted() {
      strip = strips.get(first_column) else panic("the key came from this map")
      for offset, totals in strip {
        if totals.buildings > 0 { visit(first_column + offset, row, totals) }
      }
    }
  }
}

test "cells add up, and come out in reading order" (cells: List<(i8, Bool, u8)>) {
  var tally = Tally(), model = Map<(Int, Int), Totals>()
  for (x, is_south, n) in cells {
    (column, row) = (Int(x) % 20, -Int(is_south))
    tally.add(column, row, Totals { buildings: 1, residents: n, area: 7 })
    before = model.get((-row, column)) else Totals {}
    model[(-row, column)] = Totals {
      buildings: before.buildings + 1,
      residents: before.residents + n,
      area: before.area + 7,
    }
  }

  var found = List<((Int, Int), Totals)>()
  tally.each_cell((column, row, totals) => found.push(((-row, column), totals)))
  expect found == model.map((key, totals) => (key, totals)).sorted_by(entry => entry.0)
}
