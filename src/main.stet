// roof-area FILE --cell METRES --out FOLDER
import cli
import io
import system
import ./input { BadInput, BuildingReader }
import ./options { Options }
import ./output
import ./survey { Survey }
import ./tables

table Cause    | exit_code: u8 {
  bad_input    | 1
  bad_request  | 2
  write_failed | 3
}

data Failure { cause: Cause, message: Text }

fn read_survey(options: Options) -> Survey {
  var survey = Survey(options.grid()), reader = BuildingReader()
  io.reader_or_stdin(options.file.path()).each_line(line => {
    reader.add_line(line, (building, outline) => survey.add(building, outline))
  })

  reader.finish()
  survey
}

fn run(options: Options) {
  survey = read_survey(options) catch e {
    match e {
      BadInput(bad) => fail Failure { cause: :bad_input, message: "line {bad.line}: {bad.message}" }
      io.Error(error) => fail Failure { cause: :bad_request, message: "{error}" }
    }
  }

  write_results(options, survey) catch io.Error(error) {
    fail Failure { cause: :write_failed, message: "{error}" }
  }
}

fn write_results(options: Options, survey: Survey) {
  folder = options.out.path()
  if options.file.path() is some(file) and output.would_replace(folder, file) {
    fail Failure { cause: :bad_request, message: "the results would replace the input" }
  }

  output.save(folder, survey)
  io.with_stdout(write => write(tables.totals(survey)))

  // Degrees that are read as metres shrink most roofs to nothing.
  if survey.left_out.count(building => building.fault is :no_area) > survey.counted.buildings {
    io.print_error("roof-area: most outlines have no area. Are they in degrees instead of metres?")
  }
}

fn main() -> u8 {
  options = cli.read<Options>("roof-area") catch e { return cli.report(e) }
  run(options) catch failure {
    return io.report(failure.cause.exit_code, "roof-area: {system.unquoted_line(failure.message)}")
  }

  0
}
