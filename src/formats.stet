// Tells GeoJSON from CSV, and reads the buildings in either.
import io
import ./buildings { BadInput, Building }
import ./csv_rows { BuildingReader }
import ./failures { Failure, bad_input, bad_request }
import ./geojson { BadCollection }
import ./json_stream { BrokenJson, white_space }
import ./tracing { Tracing }
import ./utm { Zone }

pub table Format | row_name: Str {
  csv            | "line"
  geojson        | "feature"
}

pub fn Format.about_row(self, line: Int, message: Str) -> Text { "{@row_name} {line}: {message}" }

fn Format.refusal(self, bad: BadInput) -> Failure { bad_input(@about_row(bad.line, bad.message)) }

// Calls `visit` with each building, what was traced for it, and the format that it's in.
pub fn each_building(
  take source: io.Reader,
  zone: Zone?,
  needs_residents: Bool,
  visit: fn(Building, Tracing, Format) fails Failure,
) {
  var rows = BuildingReader(needs_residents)
  match detect(edit source, edit rows) {
    :csv => read_csv(source, rows, zone, visit)
    :geojson => {
      given = zone else fail bad_request("GeoJSON is in degrees, so it needs --utm")
      read_geojson(source, given, visit)
    }
  }
}

fn read_csv(
  take source: io.Reader,
  take rows: BuildingReader,
  zone: Zone?,
  visit: fn(Building, Tracing, Format) fails Failure,
) {
  {
    source.each_line(line => {
      rows.add_line(line, (building, text) => visit(building, tracing.from_wkt(text, zone), :csv))
    })

    rows.finish()
  } catch BadInput(bad) {
    fail Format.csv.refusal(bad)
  }
}

fn read_geojson(
  take source: io.Reader,
  zone: Zone,
  visit: fn(Building, Tracing, Format) fails Failure,
) {
  geojson.each_feature(source, (building, shape) => {
    visit(building, tracing.from_geojson(shape, zone), :geojson)
  }) catch e {
    match e {
      BadInput(bad) => fail Format.geojson.refusal(bad)
      BadCollection(bad) => fail bad_input(bad.message)
      BrokenJson(broken) => fail bad_input(broken.message)
      Failure(_) | io.Error(_) => fail e
    }
  }
}

const byte_order_mark = "\u{feff}"

// CSV trims its headings, so the rest of a longer indent needn't be kept.
const longest_indent = 4096

// Leaves GeoJSON at its first brace. There may be any amount of white space before it's known which
// format this is, so each blank line is given to `rows` instead of being kept.
fn detect(edit source: io.Reader, edit rows: BuildingReader) -> Format {
  _ = source.fill(byte_order_mark.size)
  var at = if source.buffered().starts_with(byte_order_mark) { byte_order_mark.size } else { 0 }
  var mistake_in_csv: BadInput? = none
  while source.fill(at + 1) > at and white_space.has(source.buffered()[at]) {
    blank = source.buffered()[..at + 1]
    is_line = blank.ends_with("\n")
    if not is_line and at < longest_indent {
      at += 1
      continue
    }

    // CSV refuses a CR inside a line, so one can't just be dropped.
    if mistake_in_csv is none and (is_line or blank[..at].has('\r')) {
      rows.add_line(blank, (_, _) => {}) catch e { mistake_in_csv = e }
    }

    kept = if is_line { 0 } else { 1 }
    source.skip(at + 1 - kept)
    at = kept
  }

  if source.buffered().get(at) == '{' {
    source.skip(at)
    return :geojson
  }

  if mistake_in_csv is some(mistake) { fail Format.csv.refusal(mistake) }
  :csv
}
