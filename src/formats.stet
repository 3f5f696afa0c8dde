// Tells GeoJSON from CSV.
import io
import ./buildings { BadInput }
import ./csv_rows { BuildingReader }
import ./json_stream { white_space }

pub table Format | row_name: Str {
  csv            | "line"
  geojson        | "feature"
}

const byte_order_mark = "\u{feff}"

// CSV trims its headings, so the rest of a longer indent needn't be kept.
const longest_indent = 4096

// Leaves GeoJSON at its first brace. There may be any amount of white space before it's known which
// format this is, so each blank line is given to `rows` instead of being kept.
pub fn detect(edit source: io.Reader, edit rows: BuildingReader) -> Format {
  _ = source.fill(byte_order_mark.size)
  var at = if source.buffered().starts_with(byte_order_mark) { byte_order_mark.size } else { 0 }
  var mistake_in_csv: BadInput? = none
  while source.fill(at + 1) > at and white_space.has(source.buffered()[at]) {
    blank = source.buffered()[..at + 1]
    is_line = blank.ends_with("\n")
    if not is_line and at < longest_indent {
      at += 1
      continue
    }

    // CSV refuses a CR inside a line, so one can't just be dropped.
    if mistake_in_csv is none and (is_line or blank[..at].has('\r')) {
      rows.add_line(blank, (_, _) => {}) catch e { mistake_in_csv = e }
    }

    kept = if is_line { 0 } else { 1 }
    source.skip(at + 1 - kept)
    at = kept
  }

  if source.buffered().get(at) == '{' {
    source.skip(at)
    return :geojson
  }

  if mistake_in_csv is some(mistake) { fail mistake }
  :csv
}
