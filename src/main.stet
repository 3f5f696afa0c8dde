// roof-area FILE --cell METRES --out FOLDER
import cli
import io
import system
import ./images { Frame, Picture }
import ./input { BadInput, BuildingReader }
import ./options { Options, Window }
import ./output
import ./png
import ./survey { Survey }
import ./tables

table Cause    | exit_code: u8 {
  bad_input    | 1
  bad_request  | 2
  write_failed | 3
}

data Failure { cause: Cause, message: Text }

// Also returns which file the input is, if it's one. Standard input is after `< file`.
fn open_input(path: Path?) -> (io.Reader, io.Stat?) {
  if path is some(named) { return (io.reader(named), io.stat(named)) }
  file = io.open_stdin() else return (io.stdin(), none)
  source = file.stat()
  (file.into_reader(), source)
}

fn read_survey(options: Options) -> (Survey, io.Stat?) {
  (lines, source) = open_input(options.file.path())
  var survey = Survey(options.grid()), reader = BuildingReader()
  lines.each_line(line => {
    reader.add_line(line, (building, outline) => survey.add(building, outline))
  })

  reader.finish()
  (survey, source)
}

fn run(options: Options) {
  (survey, source) = read_survey(options) catch e {
    match e {
      BadInput(bad) => fail Failure { cause: :bad_input, message: "line {bad.line}: {bad.message}" }
      io.Error(error) => fail Failure { cause: :bad_request, message: "{error}" }
    }
  }

  write_results(options, survey, source) catch io.Error(error) {
    fail Failure { cause: :write_failed, message: "{error}" }
  }
}

// One stray outline, far from the rest, would otherwise make images that no viewer can open.
const max_cells_without_window = 1_000_000_000

fn choose_frame(survey: Survey, window: Window?) -> Frame {
  frame = if window is some(area) {
    Frame {
      west: survey.grid.column_of(area.west.units),
      south: survey.grid.row_of(area.south.units),
      east: survey.grid.column_of(area.east.units - 1),
      north: survey.grid.row_of(area.north.units - 1),
    }
  } else {
    Frame.around(survey.cells)
  }

  (columns, rows) = (frame.columns(), frame.rows())
  needs_window = window is none and i128(columns) * rows > max_cells_without_window
  if needs_window or max(columns, rows) > png.max_side {
    message = "the images would be {columns} by {rows} cells. Choose less to show with --window"
    fail Failure { cause: :bad_request, message }
  }

  frame
}

fn write_results(options: Options, survey: Survey, source: io.Stat?) {
  folder = options.out.path()
  if source is some(file) and output.would_replace(folder, file) {
    fail Failure { cause: :bad_request, message: "the results would replace the input" }
  }

  output.save(folder, survey, Picture(choose_frame(survey, options.window), survey.cells))
  io.with_stdout(write => write(tables.totals(survey)))

  // Degrees that are read as metres shrink most roofs to nothing.
  if survey.left_out.count(building => building.fault is :no_area) > survey.counted.buildings {
    io.print_error("roof-area: most outlines have no area. Are they in degrees instead of metres?")
  }
}

fn main() -> u8 {
  options = cli.read<Options>("roof-area") catch e { return cli.report(e) }
  run(options) catch failure {
    return io.report(failure.cause.exit_code, "roof-area: {system.unquoted_line(failure.message)}")
  }

  0
}
