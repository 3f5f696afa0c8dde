// roof-area FILE --cell METRES --out FOLDER
import cli
import io
import system
import ./buildings { Building }
import ./failures { bad_input, bad_request, write_failed }
import ./formats { Format }
import ./grid { Frame }
import ./images { Picture }
import ./input_file { InputFile }
import ./options { Options, Window }
import ./output
import ./png
import ./survey { BadResidents, Survey, TooWide }
import ./tables
import ./tracing { Tracing }
import ./warnings

fn main() -> u8 {
  chosen = options.read() catch e { return cli.report(e) }
  run(chosen) catch failure {
    return io.report(failure.cause.exit_code, "roof-area: {system.unquoted_line(failure.message)}")
  }

  0
}

fn run(options: Options) {
  (survey, input) = read_survey(options) catch io.Error(e) { fail bad_request("{e}") }
  write_results(options, survey, input) catch io.Error(e) { fail write_failed("{e}") }
  for warning in warnings.about(survey, options.zone) {
    io.print_error("roof-area: {warning.message}")
  }
}

fn read_survey(options: Options) -> (Survey, InputFile) {
  (reader, input) = input_file.open(options.path)
  var survey = empty_survey(options)
  needs_residents = options.area_per_person is none
  formats.each_building(reader, options.zone, needs_residents, (building, traced, format) => {
    add_building(edit survey, building, traced, format)
  })

  (survey, input)
}

// One stray outline, far from the rest, would otherwise make images that no viewer can open.
const max_cells_without_window: png.Side = 1_000_000_000

fn empty_survey(options: Options) -> Survey {
  max_span: Int? = if options.window is none { max_cells_without_window } else { none }
  Survey(options.grid, max_span, options.max_width, options.area_per_person, options.eave_limit)
}

fn add_building(edit survey: Survey, building: Building, traced: Tracing, format: Format) {
  survey.add(building, traced) catch e {
    fail match e {
      BadResidents(bad) => bad_input(format.about_row(bad.line, bad.problem.message))
      TooWide(wide) => {
        message = "the outlines so far span {size_of(wide.span)}. "
          + "Look for a stray corner, or choose less to show with --window"
        bad_request(format.about_row(wide.line, message))
      }
    }
  }
}

fn write_results(options: Options, survey: Survey, input: InputFile) {
  output.check_input_is_kept(options.folder, options.zone, input)
  picture = Picture(choose_frame(survey, options.window), survey.cells)
  output.save(options.folder, survey, picture, options.zone, input)
  io.with_stdout(write => write(tables.totals(survey)))
}

fn choose_frame(survey: Survey, window: Window?) -> Frame {
  Window { west, south, east, north } = window else return images.frame_around(survey.cells)
  frame = survey.grid.frame_of(west.units, south.units, east.units, north.units)
  if max(frame.columns(), frame.rows()) > png.max_side {
    fail bad_request("the images would be {size_of(frame)}. Choose less to show with --window")
  }

  frame
}

fn size_of(frame: Frame) -> Text { "{frame.columns()} by {frame.rows()} cells" }
