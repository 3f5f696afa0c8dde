// A building as the input gives it. CSV and GeoJSON share these rules for names and residents.
import unicode
import ./shares { Residents }

// `line` is the building's line in the input, or its feature's number. Blank residents are none.
pub data Building { id: Str, line: Int, residents: Residents? }

// A mistake that stops the run. Its line is counted as a building's is.
pub data BadInput { line: Int, message: Text }

// Whether a heading or a property has this name. Spreadsheets often leave no-break spaces, which
// `Str.trim` doesn't know.
pub fn is_named(written: Str, name: Str) -> Bool {
  unicode.trim(written).equals_no_case_ascii(name)
}

// Returns none if they're blank. A GIS often exports 4 as 4.000.
pub fn read_residents(text: Str, line: Int) -> Residents? {
  if text.trim().is_empty() { return none }
  (whole, places) = text.trim().cut('.')
  if places is some(digits) and digits.bytes.any(digit => digit != '0') { fail bad_residents(line) }
  number = whole.parse_digits(10) else fail bad_residents(line)
  some(Residents.of(number) else fail bad_residents(line))
}

pub fn bad_residents(line: Int) -> BadInput {
  message = "residents must be a whole number from 0 to {shares.max_residents.with_commas()}"
  BadInput { line, message }
}
