// Writes a survey's results as text.
import csv
import ./eaves
import ./survey { Survey }
import ./tally { Totals }

// Passes the table to `write` a line at a time.
pub fn write_cells<E>(survey: Survey, write: fn([u8]) fails E) {
  write("column,row,west,south,buildings,residents,roof_m2,roof_fraction")
  has_estimates = survey.area_per_person is not none
  write(if has_estimates { ",estimated\n" } else { "\n" })
  grid = survey.grid
  var line = ""
  survey.cells.each_cell((column, row, totals) => {
    line.clear()
    line.add("{column},{row},")
    add_decimal(edit line, grid.west_of(column), 3)
    line.push(',')
    add_decimal(edit line, grid.south_of(row), 3)
    line.add(",{totals.buildings},{totals.residents},")
    add_decimal(edit line, totals.area, 12)
    line.push(',')
    add_decimal(edit line, grid.parts_covered(totals.area, 1_000_000_000), 9)
    if has_estimates { line.add(",{totals.estimated}") }
    line.push('\n')
    write(line)
  })
}

pub fn left_out(survey: Survey) -> Text {
  // Ids come from other people, and this list is likely to be opened in a spreadsheet.
  var writer = csv.Writer.for_people(',', line_ending: :lf)
  writer.write_row(["line", "id", "residents", "reason"])
  for building in survey.left_out {
    writer.write_row([
      "{building.line}",
      building.id,
      if building.residents is some(given) { "{given}" } else { "" },
      building.fault.reason(),
    ])
  }

  writer.take_text()
}

pub fn totals(survey: Survey) -> Text {
  Totals { buildings, residents, estimated, area } = survey.counted
  var text = "buildings counted: {buildings}\nresidents counted: {residents}\nroof area in m2: "
  add_decimal(edit text, area, 12)
  text.add("\nbuildings left out: {survey.left_out.size}\n")
  text.add("residents left out: {survey.left_out.sum(building => building.residents else 0)}\n")
  if survey.area_per_person is not none {
    text.add("buildings estimated: {survey.buildings_estimated}\n")
    text.add("residents estimated: {estimated}\n")
  }

  if survey.eave_limit != eaves.no_limit {
    text.add("eaves passed over: {survey.eaves_passed_over}\n")
  }

  text
}

// Appends `units` divided by 10 to the power `places`, without trailing zeros.
pub inline fn add_decimal(edit text: Text, units: i128, places: Size) {
  one = 10.pow(places)
  whole = units.abs() / one
  if units < 0 { text.push('-') }
  if Int.of(whole) is some(small) { text.add_int(small) } else { text.add(whole.text()) }

  var rest = Int(units.abs() - whole * one)
  if rest > 0 { text.push('.') }
  while rest > 0 {
    text.push('0' + u8(rest * 10 / one))
    rest = rest * 10 % one
  }
}

test "decimals are written exactly" {
  (units, places, expected) = each(
    (i128(0), 3, "0"),
    (i128(-500), 3, "-0.5"),
    (i128(10_000), 3, "10"),
    (i128(1), 12, "0.000000000001"),
    (i128(100_000_000_000_000_000_000_010), 3, "100000000000000000000.01"),
  )
  var text = ""
  add_decimal(edit text, units, places)
  expect text == expected
}
