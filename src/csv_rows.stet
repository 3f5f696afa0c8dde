// Reads buildings from CSV, a line at a time, so that only one outline is ever in memory.
import csv
import system
import ./buildings { BadInput, Building, is_named, read_residents }

data Columns { id: Size, residents: Size?, wkt: Size }

pub type BuildingReader { rows: csv.LineReader, needs_residents: Bool, columns: Columns? = none }

pub fn BuildingReader.new(needs_residents: Bool = true) -> BuildingReader {
  // Other columns may share a name. `column` refuses that for the ones that are read.
  header_rules = csv.HeaderRules { duplicate_names: :first }
  rows = csv.named_line_reader_with(csv.Options { header_rules, max_row_bytes: system.no_limit })
  BuildingReader { rows, needs_residents }
}

// Takes the next line, and calls `visit` with the building and its WKT if it completes one.
pub fn BuildingReader.add_line<E>(edit self, text: [u8], visit: fn(Building, Str) fails E) {
  outcome = @rows.add_line(text)
  if outcome is :invalid(kind) { fail @error("{kind.message()}") }
  if @columns is none and not @rows.names.is_empty() {
    @columns = Columns { id: @column("id"), residents: @residents_column(), wkt: @column("wkt") }
  }

  if outcome is not :row { return }
  columns = @columns else panic("the header comes before any row")
  residents = if columns.residents is some(at) {
    read_residents(@rows.row[at], @rows.line)
  } else {
    none
  }

  building = Building { id: @rows.row[columns.id], line: @rows.line, residents }
  visit(building, @rows.row[columns.wkt])
}

// Call this after the last line.
pub fn BuildingReader.finish(edit self) {
  if @rows.end() is :invalid(kind) { fail @error("{kind.message()}") }
  if @columns is none { fail BadInput { line: 1, message: "there's no header" } }
}

fn BuildingReader.column(self, name: Str) -> Size {
  @find_column(name) else fail @error("no column is named {name}")
}

fn BuildingReader.residents_column(self) -> Size? {
  found = @find_column("residents")
  if found is none and @needs_residents {
    fail @error("no column is named residents. Add one, or estimate them with --m2-per-person")
  }

  found
}

fn BuildingReader.find_column(self, name: Str) -> Size? {
  if @rows.names.count(heading => is_named(heading, name)) > 1 {
    fail @error("two columns are named {name}")
  }

  @rows.names.find_where(heading => is_named(heading, name))
}

fn BuildingReader.error(self, message: Str) -> BadInput { BadInput { line: @rows.line, message } }
