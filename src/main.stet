// roof-area FILE --cell METRES --out FOLDER
import cli
import io
import system
import ./buildings { BadInput }
import ./csv_rows { BuildingReader }
import ./formats { Format }
import ./geojson { BadCollection }
import ./grid { Frame }
import ./images { Picture }
import ./input_file { InputFile }
import ./json_stream { BrokenJson }
import ./options { Options, Window }
import ./output
import ./png
import ./survey { BadResidents, Survey, TooWide }
import ./tables
import ./tracing
import ./utm { Zone }

table Cause    | exit_code: u8 {
  bad_input    | 1
  bad_request  | 2
  write_failed | 3
}

data Failure { cause: Cause, message: Text }

// One stray outline, far from the rest, would otherwise make images that no viewer can open.
const max_cells_without_window: png.Side = 1_000_000_000

fn read_survey(options: Options) -> (Survey, InputFile) {
  var (reader, input) = input_file.open(options.input)
  max_span: Int? = if options.window is none { max_cells_without_window } else { none }
  area_per_person = options.area_per_person
  var survey =
    Survey(options.grid, max_span, options.max_width, area_per_person, options.eave_limit)
  var rows = BuildingReader(needs_residents: area_per_person is none)
  format = formats.detect(edit reader, edit rows) catch BadInput(bad) {
    fail row_failure(:bad_input, :csv, bad.line, bad.message)
  }

  match format {
    :csv => read_csv(reader, edit rows, options.zone, edit survey)
    :geojson => read_geojson(reader, options.zone, edit survey)
  } catch e {
    fail match e {
      BadInput(bad) => row_failure(:bad_input, format, bad.line, bad.message)
      BadResidents(bad) => row_failure(:bad_input, format, bad.line, bad.problem.message)
      TooWide(wide) => {
        message = "the outlines so far span {size_of(wide.span)}. "
          + "Look for a stray corner, or choose less to show with --window"
        row_failure(:bad_request, format, wide.line, message)
      }
      BadCollection(bad) => Failure { cause: :bad_input, message: bad.message }
      BrokenJson(broken) => Failure { cause: :bad_input, message: broken.message }
      Failure(failure) => failure
      io.Error(error) => fail error
    }
  }

  (survey, input)
}

fn row_failure(cause: Cause, format: Format, line: Int, message: Str) -> Failure {
  Failure { cause, message: "{format.row_name} {line}: {message}" }
}

fn read_csv(take reader: io.Reader, edit rows: BuildingReader, zone: Zone?, edit survey: Survey) {
  reader.each_line(line => {
    rows.add_line(line, (building, text) => survey.add(building, tracing.from_wkt(text, zone)))
  })

  rows.finish()
}

fn read_geojson(take reader: io.Reader, given: Zone?, edit survey: Survey) {
  zone = given
    else fail Failure { cause: :bad_request, message: "GeoJSON is in degrees, so it needs --utm" }

  geojson.each_feature(reader, (building, shape) => {
    survey.add(building, tracing.from_geojson(shape, zone))
  })
}

fn run(options: Options) {
  (survey, input) = read_survey(options) catch io.Error(error) {
    fail Failure { cause: :bad_request, message: "{error}" }
  }

  write_results(options, survey, input) catch io.Error(error) {
    fail Failure { cause: :write_failed, message: "{error}" }
  }
}

fn choose_frame(survey: Survey, window: Window?) -> Frame {
  Window { west, south, east, north } = window else return images.frame_around(survey.cells)
  frame = survey.grid.frame_of(west.units, south.units, east.units, north.units)
  if max(frame.columns(), frame.rows()) > png.max_side {
    message = "the images would be {size_of(frame)}. Choose less to show with --window"
    fail Failure { cause: :bad_request, message }
  }

  frame
}

fn size_of(frame: Frame) -> Text { "{frame.columns()} by {frame.rows()} cells" }

fn write_results(options: Options, survey: Survey, input: InputFile) {
  folder = options.folder
  if output.would_replace(folder, options.zone, input) {
    fail Failure { cause: :bad_request, message: "the results would replace the input" }
  }

  picture = Picture(choose_frame(survey, options.window), survey.cells)
  output.save(folder, survey, picture, options.zone, input)
  io.with_stdout(write => write(tables.totals(survey)))

  // Counts under a misspelled name aren't read.
  if survey.has_only_estimates() {
    io.print_error("roof-area: no residents were given, so all are estimates")
  }

  // Degrees that are read as metres shrink most roofs to nothing.
  shrunk = survey.left_out.count(building => building.fault is :no_area)
  if options.zone is none and shrunk > survey.counted.buildings {
    io.print_error("roof-area: most outlines have no area. Are they in degrees instead of metres?")
  }
}

fn main() -> u8 {
  chosen = options.read() catch e { return cli.report(e) }
  run(chosen) catch failure {
    return io.report(failure.cause.exit_code, "roof-area: {system.unquoted_line(failure.message)}")
  }

  0
}
