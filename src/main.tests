// Runs the real main on a simulated machine. These helpers also serve the tests in command/, which
// has a file for each group of rules.
import tasks
import server/scenarios { CommandResult, read_file, read_file_bytes, run_command }
import ./png_reader

pub const homes = `
  id,residents,wkt
  kiosk,1,"POLYGON ((1 1,3 1,3 3,1 3,1 1))"
  home,5,"POLYGON ((8 1,13 1,13 4,8 4,8 1))"
  =bow tie,3,"POLYGON ((0 0,40 40,40 0,0 30,0 0))"
  flats,20,"POLYGON ((0 10,10 10,10 20,0 20,0 10),(2 12,7 12,7 17,2 12))"

  `

pub const totals = """
  buildings counted: 3
  residents counted: 26
  roof area in m2: 106.5
  buildings left out: 1
  residents left out: 3

  """

pub const cells_header = "column,row,west,south,buildings,residents,roof_m2,roof_fraction\n"

pub const any_width = "--max-width 200000000"

pub fn with_tool(scene: fn()) {
  scenarios.run(main, autostart: false, files: [("in", homes)], scene)
}

// Runs the tool with a megabyte of memory.
pub fn with_small_tool(scene: fn()) { scenarios.run(main_in_a_megabyte, autostart: false, scene) }

fn main_in_a_megabyte() -> u8 {
  tasks.isolated(limits: tasks.Limits { memory: 1 << 20 }, () => main()) catch _ { 102 }
}

// Each row is an id, its residents and its outline.
pub fn run_rows(rows: [(Str, Int, Str)], options: Str = "") -> CommandResult {
  lines = rows.map(((id, residents, text)) => "{id},{residents},\"{text}\"\n")
  run_command("- --cell 10 --out map {options}", input: "id,residents,wkt\n{lines.join("")}")
}

// What's counted and what's left out are each so many buildings and so many residents.
pub fn success(counted: (Int, Int), area: Str, left_out: (Int, Int)) -> CommandResult {
  stdout = "buildings counted: {counted.0}\nresidents counted: {counted.1}\n"
    + "roof area in m2: {area}\n"
    + "buildings left out: {left_out.0}\nresidents left out: {left_out.1}\n"
  CommandResult { stdout }
}

pub fn with_estimates(outcome: CommandResult, buildings: Int, residents: Int) -> CommandResult {
  lines = "buildings estimated: {buildings}\nresidents estimated: {residents}\n"
  CommandResult { stdout: outcome.stdout + lines }
}

pub fn refusal(exit_code: u8, message: Str) -> CommandResult {
  CommandResult { exit_code, stderr: "roof-area: {message}\n" }
}

pub fn unreadable(message: Str, character: Int) -> Text {
  "unreadable outline: {message}, at character {character} of the outline"
}

// The totals come first.
pub fn results_in(folder: Str) -> List<List<u8>?> {
  names =
    "totals.txt cells.csv left-out.csv legend.txt residents.png residents.pgw roof.png roof.pgw"
      + " residents.png.aux.xml roof.png.aux.xml"
  names.words().map(name => read_file_bytes("{folder}/{name}"))
}

// Every folder and file on the machine.
pub fn disk_contents() -> (List<Text>, Map<Text, List<u8>>) {
  scenarios.main_host().edit_disk(disk => (disk.folders.keys(), copy disk.files))
}

pub fn expect_left_out(lines: [Str]) {
  expect read_file("map/left-out.csv") == "line,id,residents,reason\n{lines.join("\n")}\n"
}

// Expects each of the cells to be a square of 32 pixels, in its shade.
pub fn expect_image(name: Str, shades: [List<u8>]) {
  rows = shades.map(row => row.flat_map(shade => List.filled(32, shade)))
  file = read_file_bytes(name) else panic("the image wasn't written")
  expect png_reader.pixels(file) == rows.flat_map(row => List.filled(32, row))
}

test "a neighbourhood's tables" with scenarios {
  with_tool(() => {
    expect run_command("in --cell 10 --out map") == CommandResult { stdout: totals }
    expect read_file("map/totals.txt") == totals
    expect read_file("map/left-out.csv")
      == "line,id,residents,reason\n\"4\",\"'=bow tie\",\"3\",\"crosses itself\"\n"
    expect read_file("map/cells.csv")
      == "{cells_header}0,1,0,10,1,20,87.5,0.875\n0,0,0,0,2,3,10,0.1\n1,0,10,0,1,3,9,0.09\n"
  })
}

test "another grid has the same totals" with scenarios {
  with_tool(() => {
    expect run_command("- --cell 300 --origin -0.5,299 --out map", input: homes)
      == CommandResult { stdout: totals }
    expect read_file("map/cells.csv") == "{cells_header}0,-1,-0.5,-1,3,26,106.5,0.001183334\n"
  })
}
