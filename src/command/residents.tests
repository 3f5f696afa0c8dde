// Finding each building's residents by name, and estimating those that are blank.
import csv
import json
import random
import server/scenarios { CommandResult, read_file, run_command }
import /src/main {
  any_width, expect_left_out, homes, refusal, results_in, success, totals, with_estimates,
  with_small_tool, with_tool,
}
import ./exports { bow_tie, bracketed, compound, export, house, run_export, two_parts }

const square = `"POLYGON ((0 0,4 0,4 4,0 4,0 0))"`

fn with_warning(outcome: CommandResult) -> CommandResult {
  CommandResult { ..outcome, stderr: "roof-area: no residents were given, so all are estimates\n" }
}

fn run_estimating(rows: Str) -> CommandResult {
  run_command("- --cell 10 --out map --m2-per-person 4", input: rows)
}

// All of Unicode's white space.
const spaces = "\t\n\u{b}\u{c}\r \u{85}\u{a0}\u{1680}\u{2000}\u{2001}\u{2002}\u{2003}\u{2004}"
  + "\u{2005}\u{2006}\u{2007}\u{2008}\u{2009}\u{200a}\u{2028}\u{2029}\u{202f}\u{205f}\u{3000}"

fn some_space(edit rng: random.Rng) -> Text {
  choices = spaces.char_list()
  List.filled_by(rng.below(3), _ => "{choices[rng.below(choices.size)]}").join("")
}

fn respelled(edit rng: random.Rng, name: Str) -> Text {
  letters = if rng.below(2) == 0 { copy name } else { name.upper_ascii() }
  "{some_space(edit rng)}{letters}{some_space(edit rng)}"
}

// Runs one listed building as CSV and as GeoJSON. Each field is a name and a value.
fn outcomes_with(fields: [(Text, Text)]) -> List<(CommandResult, Text?)> {
  var writer = csv.Writer.for_programs(',')
  writer.write_row(fields.map(field => field.0))
  writer.write_row(fields.map(field => field.1))
  members = fields.map(((name, value)) => "{json.encode(name)}:{json.encode(value)}")
  [writer.take_text(), export([(bracketed("\{}", members), "null")])].map(text => {
    outcome = run_export(text, "--m2-per-person 4")
    (outcome, if outcome.exit_code == 0 { read_file("map/left-out.csv") } else { none })
  })
}

test "blank residents are estimated from the roof, if it's counted" with scenarios {
  rows = `
    id,residents,wkt
    half,,"POLYGON ((0 0,5 0,5 2,0 2,0 0))"
    under-half,,"POLYGON ((0 3,4.999 3,4.999 5,0 5,0 3))"
    tiny,,"POLYGON ((0 6,1 6,1 7,0 7,0 6))"
    yard,,"POLYGON ((15 0,25 0,25 10,15 10,15 0),(17 2,23 2,23 8,17 8,17 2))"
    shop,0,"POLYGON ((30 0,38 0,38 5,30 5,30 0))"
    known,7,"POLYGON ((40 0,42 0,42 2,40 2,40 0))"
    crossed,,"POLYGON ((50 0,54 4,54 0,50 4,50 0))"
    `
  with_tool(() => {
    expect run_command("- --cell 10 --out map --m2-per-person 4", input: rows)
      == with_estimates(success((6, 29), "128.998", (1, 0)), 4, 22)
    expect_left_out(["8,crossed,,crosses itself"])
    expect read_file("map/cells.csv") == `
      column,row,west,south,buildings,residents,roof_m2,roof_fraction,estimated
      0,0,0,0,3,6,20.998,0.20998,6
      1,0,10,0,1,8,32,0.32,8
      2,0,20,0,1,8,32,0.32,8
      3,0,30,0,1,0,40,0.4,0
      4,0,40,0,1,7,4,0.04,0

      `
  })
}

test "with estimates, the residents column may be missing, but not wrong" with scenarios {
  (area, residents) = each(("0.1", 60), ("10000", 1))
  command = "- --cell 10 --out map --m2-per-person {area}"
  with_tool(() => {
    expect run_command(command, input: "id,wkt\na,\"POLYGON ((0 0,4 0,4 3,0 0))\"")
      == with_warning(with_estimates(success((1, residents), "6", (0, 0)), 1, residents))
    expect run_command(command, input: homes)
      == with_estimates(CommandResult { stdout: totals }, 0, 0)
    expect run_command(command, input: "id,wkt,residents,Residents")
      == refusal(1, "line 1: two columns are named residents")
    expect run_command(command, input: "id,wkt,residents\na,,many")
      == refusal(1, "line 2: residents must be a whole number from 0 to 1,000,000,000,000")
  })
}

test "blank residents stop the run unless they're estimated" with scenarios {
  text = export([
    (`{"building":"yes","residents":"5"}`, house),
    (`{"building":"yes"}`, compound),
    ("null", two_parts),
    (`{"residents":null}`, bow_tie),
  ])
  advice = "residents are blank. Fill them in, or estimate them with --m2-per-person"
  with_tool(() => {
    expect run_export(text) == refusal(1, "feature 2: {advice}")
    for shape in ["", `"POINT (1 2)"`, `"POLYGON ((0 0,4 0,4 3,0 0))"`] {
      expect run_command("- --cell 10 --out map", input: "{homes}a,,{shape}")
        == refusal(1, "line 6: {advice}")
    }

    expect results_in("map").all(file => file is none)
    expect run_export(text, "--m2-per-person 4.5")
      == with_estimates(success((3, 32), "141.6218655", (1, 0)), 2, 27)
  })
}

test "an estimate of over a trillion stops the run, before the roof is walked" with scenarios {
  input = "id,wkt\na,\"POLYGON ((0 0,500000 0,0 500000,0 0))\""
  with_small_tool(() => {
    expect run_command("- --cell 100 --out map --m2-per-person 0.1 {any_width}", input: input)
      == refusal(1, "line 2: the estimate is over 1,000,000,000,000 residents")
  })
}

test "a count under a heading with a no-break space isn't replaced by an estimate" with scenarios {
  with_tool(() => {
    expect run_estimating("id,residents\u{a0},wkt\na,40,{square}\n")
      == with_estimates(success((1, 40), "16", (0, 0)), 0, 0)
  })
}

test "a count under a property with a space isn't replaced by an estimate" with scenarios {
  text = export([(`{"residents ":40}`, house), (`{"\u00a0Residents":"7"}`, house), ("\{}", house)])
  with_tool(() => {
    expect run_export(text, "--m2-per-person 4")
      == with_estimates(success((3, 52), "59.126898", (0, 0)), 1, 5)
  })
}

test "a misspelled heading isn't guessed at, but gets a warning" with scenarios {
  with_tool(() => {
    expect run_estimating("id,resident,wkt\na,40,{square}\n")
      == with_warning(with_estimates(success((1, 4), "16", (0, 0)), 1, 4))
    expect run_export(export([(`{"resident":40}`, house)]), "--m2-per-person 4")
      == with_warning(with_estimates(success((1, 5), "19.708966", (0, 0)), 1, 5))
  })
}

test "the warning comes just if something is estimated, and no row gives a count" with scenarios {
  rows = List.filled_by(each(0..=2), _ => (each("", "0", "40"), each(square, "unreadable")))
  lines = rows.map(((residents, shape)) => "a,{residents},{shape}\n")
  is_due = rows.any(row => row.1 == square) and rows.all(row => row.0 == "")
  with_tool(() => {
    outcome = run_estimating("id,residents,wkt\n{lines.join("")}")
    quiet = CommandResult { stdout: read_file("map/totals.txt") else panic("it wasn't written") }
    expect outcome == if is_due { with_warning(quiet) } else { quiet }
  })
}

test "white space around a name changes nothing, even if the name is repeated" (seed: u64)
    with scenarios {
  set_time_limit(120s)
  var rng = random.new(seed)
  var fields: List<(Text, Text)> = [("id", "home"), ("residents", "40"), ("wkt", "")]
  if rng.below(3) == 0 { fields.push((fields[rng.below(3)].0, "7")) }
  rng.shuffle(edit fields)
  padded = fields.map(((name, value)) => (respelled(edit rng, name), value))

  // A line break in a heading moves the row down, so the plain header gets as many.
  breaks = "\n".repeat(padded.sum(field => field.0.count("\n")))
  with_tool(() => {
    expect outcomes_with(padded + [("note", "")]) == outcomes_with(fields + [("note{breaks}", "")])
  })
}
