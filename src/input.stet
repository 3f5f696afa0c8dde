// Reads buildings from CSV, a line at a time, so that only one outline is ever in memory.
import csv
import system
import unicode
import ./shares { Residents }
import ./survey { Building }

pub data BadInput { line: Int, message: Text }

data Columns { id: Size, residents: Size?, wkt: Size }

pub type BuildingReader { rows: csv.LineReader, needs_residents: Bool, columns: Columns? = none }

pub fn BuildingReader.new(needs_residents: Bool = true) -> BuildingReader {
  // Other columns may share a name. `column` refuses that for the ones that are read.
  header_rules = csv.HeaderRules { duplicate_names: :first }
  rows = csv.named_line_reader_with(csv.Options { header_rules, max_row_bytes: system.no_limit })
  BuildingReader { rows, needs_residents }
}

// Takes the next line, and calls `visit` with the building and its WKT if it completes one.
pub fn BuildingReader.add_line<E>(edit self, text: [u8], visit: fn(Building, Str) fails E) {
  outcome = @rows.add_line(text)
  if outcome is :invalid(kind) { fail @error("{kind.message()}") }
  if @columns is none and not @rows.names.is_empty() {
    @columns = Columns { id: @column("id"), residents: @residents_column(), wkt: @column("wkt") }
  }

  if outcome is not :row { return }
  columns = @columns else panic("the header comes before any row")
  residents = if columns.residents is some(at) {
    read_residents(@rows.row[at], @rows.line)
  } else {
    none
  }

  building = Building { id: @rows.row[columns.id], line: @rows.line, residents }
  visit(building, @rows.row[columns.wkt])
}

// Call this after the last line.
pub fn BuildingReader.finish(edit self) {
  if @rows.end() is :invalid(kind) { fail @error("{kind.message()}") }
  if @columns is none { fail BadInput { line: 1, message: "there's no header" } }
}

fn BuildingReader.column(self, name: Str) -> Size {
  @find_column(name) else fail @error("no column is named {name}")
}

fn BuildingReader.residents_column(self) -> Size? {
  found = @find_column("residents")
  if found is none and @needs_residents {
    fail @error("no column is named residents. Add one, or estimate them with --m2-per-person")
  }

  found
}

fn BuildingReader.find_column(self, name: Str) -> Size? {
  if @rows.names.count(heading => is_named(heading, name)) > 1 {
    fail @error("two columns are named {name}")
  }

  @rows.names.find_where(heading => is_named(heading, name))
}

// Whether a heading or a property has this name. Spreadsheets often leave no-break spaces, which
// `Str.trim` doesn't know.
pub fn is_named(written: Str, name: Str) -> Bool {
  unicode.trim(written).equals_no_case_ascii(name)
}

fn BuildingReader.error(self, message: Str) -> BadInput { BadInput { line: @rows.line, message } }

// Returns none if they're blank. A GIS often exports 4 as 4.000.
pub fn read_residents(text: Str, line: Int) -> Residents? {
  if text.trim().is_empty() { return none }
  (whole, places) = text.trim().cut('.')
  if places is some(digits) and digits.bytes.any(digit => digit != '0') { fail bad_residents(line) }
  number = whole.parse_digits(10) else fail bad_residents(line)
  some(Residents.of(number) else fail bad_residents(line))
}

pub fn bad_residents(line: Int) -> BadInput {
  message = "residents must be a whole number from 0 to {shares.max_residents.with_commas()}"
  BadInput { line, message }
}
