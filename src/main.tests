// Runs the real main on a simulated machine. These helpers also serve the tests in command/, which
// has a file for each group of rules.
import csv
import json
import random
import tasks
import server/scenarios { CommandResult, read_file, read_file_bytes, run_command, write_file }
import ./drawing
import ./outline { Point }
import ./png_reader
import ./utm { Degrees, Zone }

pub const homes = `
  id,residents,wkt
  kiosk,1,"POLYGON ((1 1,3 1,3 3,1 3,1 1))"
  home,5,"POLYGON ((8 1,13 1,13 4,8 4,8 1))"
  =bow tie,3,"POLYGON ((0 0,40 40,40 0,0 30,0 0))"
  flats,20,"POLYGON ((0 10,10 10,10 20,0 20,0 10),(2 12,7 12,7 17,2 12))"

  `

pub const totals = """
  buildings counted: 3
  residents counted: 26
  roof area in m2: 106.5
  buildings left out: 1
  residents left out: 3

  """

pub const cells_header = "column,row,west,south,buildings,residents,roof_m2,roof_fraction\n"

pub const any_width = "--max-width 200000000"

pub fn with_tool(scene: fn()) {
  scenarios.run(main, autostart: false, files: [("in", homes)], scene)
}

// Runs the tool with a megabyte of memory.
pub fn with_small_tool(scene: fn()) { scenarios.run(main_in_a_megabyte, autostart: false, scene) }

fn main_in_a_megabyte() -> u8 {
  tasks.isolated(limits: tasks.Limits { memory: 1 << 20 }, () => main()) catch _ { 102 }
}

// Each row is an id, its residents and its outline.
pub fn run_rows(rows: [(Str, Int, Str)], options: Str = "") -> CommandResult {
  lines = rows.map(((id, residents, text)) => "{id},{residents},\"{text}\"\n")
  run_command("- --cell 10 --out map {options}", input: "id,residents,wkt\n{lines.join("")}")
}

// What's counted and what's left out are each so many buildings and so many residents.
pub fn success(counted: (Int, Int), area: Str, left_out: (Int, Int)) -> CommandResult {
  stdout = "buildings counted: {counted.0}\nresidents counted: {counted.1}\n"
    + "roof area in m2: {area}\n"
    + "buildings left out: {left_out.0}\nresidents left out: {left_out.1}\n"
  CommandResult { stdout }
}

pub fn with_estimates(outcome: CommandResult, buildings: Int, residents: Int) -> CommandResult {
  lines = "buildings estimated: {buildings}\nresidents estimated: {residents}\n"
  CommandResult { stdout: outcome.stdout + lines }
}

pub fn refusal(exit_code: u8, message: Str) -> CommandResult {
  CommandResult { exit_code, stderr: "roof-area: {message}\n" }
}

pub fn unreadable(message: Str, character: Int) -> Text {
  "unreadable outline: {message}, at character {character} of the outline"
}

// The totals come first.
pub fn results_in(folder: Str) -> List<List<u8>?> {
  names =
    "totals.txt cells.csv left-out.csv legend.txt residents.png residents.pgw roof.png roof.pgw"
      + " residents.png.aux.xml roof.png.aux.xml"
  names.words().map(name => read_file_bytes("{folder}/{name}"))
}

// Every folder and file on the machine.
pub fn disk_contents() -> (List<Text>, Map<Text, List<u8>>) {
  scenarios.main_host().edit_disk(disk => (disk.folders.keys(), copy disk.files))
}

pub fn expect_left_out(lines: [Str]) {
  expect read_file("map/left-out.csv") == "line,id,residents,reason\n{lines.join("\n")}\n"
}

// Expects each of the cells to be a square of 32 pixels, in its shade.
pub fn expect_image(name: Str, shades: [List<u8>]) {
  rows = shades.map(row => row.flat_map(shade => List.filled(32, shade)))
  file = read_file_bytes(name) else panic("the image wasn't written")
  expect png_reader.pixels(file) == rows.flat_map(row => List.filled(32, row))
}

test "a neighbourhood's tables" with scenarios {
  with_tool(() => {
    expect run_command("in --cell 10 --out map") == CommandResult { stdout: totals }
    expect read_file("map/totals.txt") == totals
    expect read_file("map/left-out.csv")
      == "line,id,residents,reason\n\"4\",\"'=bow tie\",\"3\",\"crosses itself\"\n"
    expect read_file("map/cells.csv")
      == "{cells_header}0,1,0,10,1,20,87.5,0.875\n0,0,0,0,2,3,10,0.1\n1,0,10,0,1,3,9,0.09\n"
  })
}

test "another grid has the same totals" with scenarios {
  with_tool(() => {
    expect run_command("- --cell 300 --origin -0.5,299 --out map", input: homes)
      == CommandResult { stdout: totals }
    expect read_file("map/cells.csv") == "{cells_header}0,-1,-0.5,-1,3,26,106.5,0.001183334\n"
  })
}

test "outlines in degrees get a hint" with scenarios {
  outline = "POLYGON ((36.7871 -1.3131,36.7872 -1.3131,36.7872 -1.3132,36.7871 -1.3131))"
  with_tool(() => {
    outcome = run_command("- --cell 10 --out map", input: "id,residents,wkt\na,4,\"{outline}\"")
    expect outcome.stderr.contains("in degrees")
      and outcome.stdout.contains("residents left out: 4")
  })
}

test "corners in degrees are projected, unless they're outside the zone" with scenarios {
  on_edge = "33 -0.00002,33.00004 -0.00002,33.00004 0.00002,33 0.00002,33 -0.00002"
  over = "32.9999999 0.0001,33.0000399 0.0001,33.0000399 0.00014,32.9999999 0.00014"
  swapped = "-1.313 36.789,-1.313 36.78904,-1.31296 36.78904,-1.31296 36.789,-1.313 36.789"
  metres = "253000 9854000,253004 9854000,253004 9854004,253000 9854004,253000 9854000"
  with_tool(() => {
    expect run_rows(
      [
        ("on-the-edge-and-equator", 5, "POLYGON (({on_edge}))"),
        ("over", 2, "POLYGON (({over},32.9999999 0.0001))"),
        ("swapped", 4, "POLYGON (({swapped}))"),
        ("metres", 8, "POLYGON (({metres}))"),
      ],
      "--utm 37s",
    ) == success((1, 5), "19.900296", (3, 14))
    expect_left_out([
      "3,over,2,outside the zone",
      "4,swapped,4,outside the zone",
      "5,metres,8,outside the zone",
    ])
  })
}

test "outside the zone comes after unreadable, and before too large" with scenarios {
  with_tool(() => {
    expect run_rows(
      [
        ("both", 1, "POLYGON ((0 0,1 0,0 0),(1 1,2 2))"),
        ("stray", 2, "POLYGON ((39 0,39 1,3 1,39 0))"),
        ("huge", 4, "POLYGON ((39 0,39 1,39 -{"9".repeat(400)},39 0))"),
        ("wide", 8, "POLYGON ((39 0,39 1,38 1,39 0))"),
        ("speck", 16, "POLYGON ((39 0,39 0.000000001,39.000000001 0,39 0.000000002))"),
      ],
      "--utm 37S",
    ) == success((0, 0), "0", (5, 31))
    expect_left_out([
      "2,both,1,\"{unreadable("a ring doesn't end where it starts", 33)}\"",
      "3,stray,2,outside the zone",
      "4,huge,4,outside the zone",
      "5,wide,8,too large",
      "6,speck,16,no area",
    ])
  })
}

// Four geometries in Nairobi, which is in the zone 37S.
const house = `
  {"type":"Polygon","coordinates":[
    [[36.789,-1.313],[36.78904,-1.313],[36.78904,-1.31296],[36.789,-1.31296],[36.789,-1.313]]]}
  `
const compound = `
  {"type":"Polygon","coordinates":[
    [[36.7892,-1.313],[36.7893,-1.313],[36.7893,-1.3129],[36.7892,-1.3129],[36.7892,-1.313]],
    [[36.78923,-1.31297],[36.78927,-1.31297],[36.78927,-1.31293],[36.78923,-1.31293],
      [36.78923,-1.31297]]]}
  `
const two_parts = `
  {"type":"MultiPolygon","coordinates":[
    [[[36.7895,-1.313],[36.78953,-1.313],[36.78953,-1.31297],[36.7895,-1.31297],[36.7895,-1.313]]],
    [[[36.78955,-1.313],[36.78957,-1.313],[36.78957,-1.31297],[36.78955,-1.31297],
      [36.78955,-1.313]]]]}
  `
const bow_tie = `
  {"type":"Polygon","coordinates":[
    [[36.78984,-1.313],[36.7898,-1.313],[36.78984,-1.31296],[36.7898,-1.31296],[36.78984,-1.313]]]}
  `

// Each feature is its properties and its geometry.
fn export(features: [(Str, Str)]) -> Text {
  texts = features.map(((properties, shape)) => {
    "\{\"type\":\"Feature\",\"id\":\"way/1\",\"properties\":{properties},\"geometry\":{shape}}"
  })

  "\{\"type\":\"FeatureCollection\",\"features\":[{texts.join(",")}]}"
}

fn run_export(text: Str, options: Str = "") -> CommandResult {
  write_file("export", text)
  run_command("export --cell 10 --out map --utm 37S {options}")
}

test "an export is mapped as it comes" with scenarios {
  with_tool(() => {
    expect run_export(export([
      (`{"building":"house","residents":"5"}`, house),
      (`{"id":2,"Residents":12}`, compound),
      (`{"residents":3.0}`, two_parts),
      (`{"residents":1}`, bow_tie),
      (`{"residents":2}`, `{"type":"Point","coordinates":[36.789,-1.313]}`),
      (`{"residents":4,"id":6.0}`, "null"),
    ])) == success((3, 20), "141.6218655", (3, 7))
    expect_left_out([
      "4,way/1,1,crosses itself",
      "5,way/1,2,unreadable outline: expected a Polygon or a MultiPolygon",
      "6,6.0,4,unreadable outline: the feature has no geometry",
    ])
  })
}

test "GeoJSON may follow a byte order mark and white space" with scenarios {
  start = each("", "\n ", "\u{feff}", "\u{feff} \r\t\n\n", "\u{feff}{" ".repeat(9000)}")
  text = `
    {"features":[{"geometry":{"coordinates":[[[36.789,-2e-05,1795.5],[36.78904,-2e-05,1795.5],
    [36.78904,2E-5,1795.5],[36.789,2E-5,1795.5],[36.789,-2e-05,1795.5]]],"type":"Polygon"},
    "properties":{"note":"a \"}]","old":{"residents":99},"residents":1.2e1},"type":"Feature"}],
    "name":"equator","type":"FeatureCollection"}
    `
  with_tool(() => {
    expect run_command("- --cell 10 --out map --utm 37S", input: "{start}{text}\n")
      == success((1, 12), "19.704496", (0, 0))
  })
}

test "white space before CSV is still CSV's" with scenarios {
  (start, message) = each(
    ("\u{feff}\n\r\n", "line 4: a quote isn't closed"),
    ("\u{feff}{" ".repeat(9000)}", "line 2: a quote isn't closed"),
    ("\n \n\n", "line 2: no column is named id"),
    ("\n\u{feff}", "line 2: no column is named id"),
    ("\r{" ".repeat(9000)}", "line 1: a CR isn't followed by an LF"),
    ("\r\r\n", "line 1: a CR isn't followed by an LF"),
  )
  with_tool(() => {
    expect run_command("- --cell 10 --out map", input: "{start}id,residents,wkt\n\"")
      == refusal(1, message)
  })
}

test "an export that's refused writes nothing" with scenarios {
  home = (`{"residents":5}`, house)
  stray = house.replace("36.", "44.").replace("-1.", "50.")
  with_tool(() => {
    expect run_command("- --cell 10 --out map", input: export([home]))
      == refusal(2, "GeoJSON is in degrees, so it needs --utm")

    cut = export([home]).trim_suffix("]}")
    expect run_export(cut)
      == refusal(1, "expected a comma or a closing bracket, at byte {cut.size + 1} of the JSON")
    expect run_export(export([home, (`{"residents":2.5}`, "null")]))
      == refusal(1, "feature 2: residents must be a whole number from 0 to 1,000,000,000,000")

    wide = run_export(export([home, (home.0, stray)]))
    expect wide.exit_code == 2 and wide.stderr.starts_with("roof-area: feature 2: the outlines")
    expect results_in("map").all(file => file is none)
  })
}

fn crs_named(name: Str) -> Text {
  `"crs":{"type":"name","properties":{"name":` + json.encode(name) + "}}"
}

// An export of one house, with a member of its own before or after the features.
fn export_with(member: Str, is_first: Bool) -> Text {
  plain = export([(`{"residents":4}`, house)])
  if is_first { "\{{member},{plain[1..]}" } else { "{plain.trim_suffix("}")},{member}}" }
}

const wrong_crs = "the collection's crs doesn't name WGS 84. Export it as WGS 84 (EPSG:4326)"

test "an export in Arc 1960 is refused, and one that says it's in WGS 84 is mapped" with scenarios {
  with_tool(() => {
    expect run_export(export_with(crs_named("urn:ogc:def:crs:EPSG::4210"), is_first: false))
      == refusal(1, wrong_crs)
    expect run_export(export_with(crs_named("urn:ogc:def:crs:OGC:1.3:CRS84"), is_first: true))
      == success((1, 4), "19.708966", (0, 0))
  })
}

// A `crs` member, and whether it's one that's accepted.
fn some_crs(edit rng: random.Rng) -> (Text, Bool) {
  starts = ["", ":", "EPSG:", "urn:ogc:def:crs:EPSG::", "http://a/4326/", "a/b:", "CRS84:b/"]
  right = ["CRS84", "crs84", "Crs84", "4326", "4979"]
  wrong = ["", "4210", "32737", "14326", "43260", "04326", " 4326", "4326/", "4979:0", "CRS84h"]
  is_right = rng.below(2) == 0
  last = if is_right { right[rng.below(right.size)] } else { wrong[rng.below(wrong.size)] }
  name = "{starts[rng.below(starts.size)]}{last}"
  (shape, is_accepted) = [
    ("null", true),
    (`{"type":"name","properties":{"name":NAME}}`, is_right),
    (`{"properties":{"code":[4210],"name":NAME,"a":{"name":"4210"}},"name":"4210"}`, is_right),
    (`{"properties":{"name":"4326","name":NAME}}`, is_right),
    (`{"properties":{"name":"4326"},"properties":{"name":NAME}}`, is_right),
    (`{"properties":{"name":NAME},"properties":null}`, false),
    (`{"properties":{"name":[NAME]}}`, false),
    (`{"properties":{"name":4326}}`, false),
    (`{"properties":{"href":NAME},"name":NAME}`, false),
    (`{"properties":NAME}`, false),
    ("NAME", false),
    ("\{}", false),
    ("false", false),
  ][rng.below([2, 13][rng.below(2)])]
  ("\"crs\":{shape.replace("NAME", json.encode(name))}", is_accepted)
}

test "an export is mapped just if each crs is WGS 84, and otherwise changes no file" (seed: u64)
    with scenarios {
  set_time_limit(120s)
  var rng = random.new(seed)
  members = List.filled_by(1 + rng.below(2), _ => some_crs(edit rng))
  text = export_with(members.map(member => member.0).join(","), is_first: rng.below(2) == 0)
  with_tool(() => {
    if rng.below(2) == 0 { _ = run_command("in --cell 10 --out map") }
    earlier = disk_contents()
    outcome = run_command("- --cell 10 --out map --utm 37S", input: text)
    if members.all(member => member.1) {
      expect outcome == success((1, 4), "19.708966", (0, 0)) and disk_contents() != earlier
    } else {
      expect outcome == refusal(1, wrong_crs) and disk_contents() == earlier
    }
  })
}

test "a crs inside a feature is ignored" with scenarios {
  place = each(`"id"`, `"residents"`, `"coordinates"`)
  text = export([(`{"residents":4}`, house)]).replace(place, "{crs_named("EPSG:4210")},{place}")
  with_tool(() => {
    expect run_export(text) == success((1, 4), "19.708966", (0, 0))
  })
}

fn with_warning(outcome: CommandResult) -> CommandResult {
  CommandResult { ..outcome, stderr: "roof-area: no residents were given, so all are estimates\n" }
}

test "blank residents are estimated from the roof, if it's counted" with scenarios {
  rows = `
    id,residents,wkt
    half,,"POLYGON ((0 0,5 0,5 2,0 2,0 0))"
    under-half,,"POLYGON ((0 3,4.999 3,4.999 5,0 5,0 3))"
    tiny,,"POLYGON ((0 6,1 6,1 7,0 7,0 6))"
    yard,,"POLYGON ((15 0,25 0,25 10,15 10,15 0),(17 2,23 2,23 8,17 8,17 2))"
    shop,0,"POLYGON ((30 0,38 0,38 5,30 5,30 0))"
    known,7,"POLYGON ((40 0,42 0,42 2,40 2,40 0))"
    crossed,,"POLYGON ((50 0,54 4,54 0,50 4,50 0))"
    `
  with_tool(() => {
    expect run_command("- --cell 10 --out map --m2-per-person 4", input: rows)
      == with_estimates(success((6, 29), "128.998", (1, 0)), 4, 22)
    expect_left_out(["8,crossed,,crosses itself"])
    expect read_file("map/cells.csv") == `
      column,row,west,south,buildings,residents,roof_m2,roof_fraction,estimated
      0,0,0,0,3,6,20.998,0.20998,6
      1,0,10,0,1,8,32,0.32,8
      2,0,20,0,1,8,32,0.32,8
      3,0,30,0,1,0,40,0.4,0
      4,0,40,0,1,7,4,0.04,0

      `
  })
}

test "with estimates, the residents column may be missing, but not wrong" with scenarios {
  (area, residents) = each(("0.1", 60), ("10000", 1))
  command = "- --cell 10 --out map --m2-per-person {area}"
  with_tool(() => {
    expect run_command(command, input: "id,wkt\na,\"POLYGON ((0 0,4 0,4 3,0 0))\"")
      == with_warning(with_estimates(success((1, residents), "6", (0, 0)), 1, residents))
    expect run_command(command, input: homes)
      == with_estimates(CommandResult { stdout: totals }, 0, 0)
    expect run_command(command, input: "id,wkt,residents,Residents")
      == refusal(1, "line 1: two columns are named residents")
    expect run_command(command, input: "id,wkt,residents\na,,many")
      == refusal(1, "line 2: residents must be a whole number from 0 to 1,000,000,000,000")
  })
}

const square = `"POLYGON ((0 0,4 0,4 4,0 4,0 0))"`

fn run_estimating(rows: Str) -> CommandResult {
  run_command("- --cell 10 --out map --m2-per-person 4", input: rows)
}

test "a count under a heading with a no-break space isn't replaced by an estimate" with scenarios {
  with_tool(() => {
    expect run_estimating("id,residents\u{a0},wkt\na,40,{square}\n")
      == with_estimates(success((1, 40), "16", (0, 0)), 0, 0)
  })
}

test "a count under a property with a space isn't replaced by an estimate" with scenarios {
  text = export([(`{"residents ":40}`, house), (`{"\u00a0Residents":"7"}`, house), ("\{}", house)])
  with_tool(() => {
    expect run_export(text, "--m2-per-person 4")
      == with_estimates(success((3, 52), "59.126898", (0, 0)), 1, 5)
  })
}

test "a misspelled heading isn't guessed at, but gets a warning" with scenarios {
  with_tool(() => {
    expect run_estimating("id,resident,wkt\na,40,{square}\n")
      == with_warning(with_estimates(success((1, 4), "16", (0, 0)), 1, 4))
    expect run_export(export([(`{"resident":40}`, house)]), "--m2-per-person 4")
      == with_warning(with_estimates(success((1, 5), "19.708966", (0, 0)), 1, 5))
  })
}

test "the warning comes just if something is estimated, and no row gives a count" with scenarios {
  rows = List.filled_by(each(0..=2), _ => (each("", "0", "40"), each(square, "unreadable")))
  lines = rows.map(((residents, shape)) => "a,{residents},{shape}\n")
  is_due = rows.any(row => row.1 == square) and rows.all(row => row.0 == "")
  with_tool(() => {
    outcome = run_estimating("id,residents,wkt\n{lines.join("")}")
    quiet = CommandResult { stdout: read_file("map/totals.txt") else panic("it wasn't written") }
    expect outcome == if is_due { with_warning(quiet) } else { quiet }
  })
}

// All of Unicode's white space.
const spaces = "\t\n\u{b}\u{c}\r \u{85}\u{a0}\u{1680}\u{2000}\u{2001}\u{2002}\u{2003}\u{2004}"
  + "\u{2005}\u{2006}\u{2007}\u{2008}\u{2009}\u{200a}\u{2028}\u{2029}\u{202f}\u{205f}\u{3000}"

fn some_space(edit rng: random.Rng) -> Text {
  choices = spaces.char_list()
  List.filled_by(rng.below(3), _ => "{choices[rng.below(choices.size)]}").join("")
}

fn respelled(edit rng: random.Rng, name: Str) -> Text {
  letters = if rng.below(2) == 0 { copy name } else { name.upper_ascii() }
  "{some_space(edit rng)}{letters}{some_space(edit rng)}"
}

// Runs one listed building as CSV and as GeoJSON. Each field is a name and a value.
fn outcomes_with(fields: [(Text, Text)]) -> List<(CommandResult, Text?)> {
  var writer = csv.Writer.for_programs(',')
  writer.write_row(fields.map(field => field.0))
  writer.write_row(fields.map(field => field.1))
  members = fields.map(((name, value)) => "{json.encode(name)}:{json.encode(value)}")
  [writer.take_text(), export([(bracketed("\{}", members), "null")])].map(text => {
    outcome = run_export(text, "--m2-per-person 4")
    (outcome, if outcome.exit_code == 0 { read_file("map/left-out.csv") } else { none })
  })
}

test "white space around a name changes nothing, even if the name is repeated" (seed: u64)
    with scenarios {
  set_time_limit(120s)
  var rng = random.new(seed)
  var fields: List<(Text, Text)> = [("id", "home"), ("residents", "40"), ("wkt", "")]
  if rng.below(3) == 0 { fields.push((fields[rng.below(3)].0, "7")) }
  rng.shuffle(edit fields)
  padded = fields.map(((name, value)) => (respelled(edit rng, name), value))

  // A line break in a heading moves the row down, so the plain header gets as many.
  breaks = "\n".repeat(padded.sum(field => field.0.count("\n")))
  with_tool(() => {
    expect outcomes_with(padded + [("note", "")]) == outcomes_with(fields + [("note{breaks}", "")])
  })
}

test "blank residents stop the run unless they're estimated" with scenarios {
  text = export([
    (`{"building":"yes","residents":"5"}`, house),
    (`{"building":"yes"}`, compound),
    ("null", two_parts),
    (`{"residents":null}`, bow_tie),
  ])
  advice = "residents are blank. Fill them in, or estimate them with --m2-per-person"
  with_tool(() => {
    expect run_export(text) == refusal(1, "feature 2: {advice}")
    for shape in ["", `"POLYGON ((0 0,4 0,4 3,0 0))"`] {
      expect run_command("- --cell 10 --out map", input: "{homes}a,,{shape}")
        == refusal(1, "line 6: {advice}")
    }

    expect results_in("map").all(file => file is none)
    expect run_export(text, "--m2-per-person 4.5")
      == with_estimates(success((3, 32), "141.6218655", (1, 0)), 2, 27)
  })
}

test "an estimate of over a trillion stops the run, before the roof is walked" with scenarios {
  input = "id,wkt\na,\"POLYGON ((0 0,500000 0,0 500000,0 0))\""
  with_small_tool(() => {
    expect run_command("- --cell 100 --out map --m2-per-person 0.1 {any_width}", input: input)
      == refusal(1, "line 2: the estimate is over 1,000,000,000,000 residents")
  })
}

// Writes a MULTIPOLYGON's coordinates between brackets of either kind, and closes each ring.
fn nested(parts: [drawing.Part], brackets: Str, write: fn(Point) -> Text) -> Text {
  bracketed(brackets, parts.map(part => {
    bracketed(brackets, part.map(ring => bracketed(brackets, (ring + [ring[0]]).map(write))))
  }))
}

fn bracketed(brackets: Str, items: [Text]) -> Text {
  "{brackets[..1]}{items.join(",")}{brackets[1..]}"
}

// Puts a drawing in the zone 60N, where the equator meets the 180th meridian.
fn in_degrees(corner: Point, step: F64) -> Degrees {
  east = step * F64(corner.x)
  Degrees {
    longitude: east + if east > 0.0 { -180.0 } else { 180.0 },
    latitude: step * F64(corner.y),
  }
}

test "a building in degrees gets just what its projected corners get in metres" (seed: u64)
    with scenarios {
  set_time_limit(120s)
  var rng = random.new(seed)
  var parts = drawing.sound_building(edit rng)
  if rng.below(5) == 0 { drawing.tangle(edit rng, edit parts) }

  // Rounding flattens, tangles or bends the smallest, and the largest are too large.
  step = [1e-10, 1e-9, 3e-9, 1e-7, 3e-6, 2e-4][rng.below(6)]
  metres = nested(parts, "()", corner => {
    zone = Zone { number: 60, hemisphere: :north }
    Point { x, y } = zone.project(in_degrees(corner, step)) else panic("it's in the zone")
    "{drawing.metres(x)} {drawing.metres(y)}"
  })

  degrees = nested(parts, "()", corner => {
    Degrees { longitude, latitude } = in_degrees(corner, step)
    "{longitude.without_exponent()} {latitude.without_exponent()}"
  })

  positions = nested(parts, "[]", corner => {
    Degrees { longitude, latitude } = in_degrees(corner, step)
    "[{longitude},{latitude}]"
  })

  with_tool(() => {
    wanted = (run_rows([("way/1", 997, "MULTIPOLYGON {metres}")]).stdout, cells_and_reason())
    from_csv = run_rows([("way/1", 997, "MULTIPOLYGON {degrees}")], "--utm 60N")
    expect (from_csv.stdout, cells_and_reason()) == wanted

    shape = "\{\"type\":\"MultiPolygon\",\"coordinates\":{positions}}"
    from_geojson =
      run_command("- --cell 10 --out map --utm 60N", input: export([(`{"residents":997}`, shape)]))
    expect (from_geojson.stdout, cells_and_reason()) == wanted
  })
}

// A feature's number isn't a row's line, so that's left off.
fn cells_and_reason() -> (Text?, Text?) {
  listed = read_file("map/left-out.csv") else panic("it wasn't written")
  (read_file("map/cells.csv"), listed.cut_text("way/1").1)
}

test "an export takes memory for one feature, wherever its bulk is" with scenarios {
  set_time_limit(120s)
  properties = "\{\"residents\":1,\"note\":\"{"x".repeat(1000)}\"}"
  features = export(List.filled(1000, (properties[..], house))).replace("\n", "")
  unused = "\"unused\":[{"\"abcdefghi\",".repeat(100_000)}0]"
  crs = `"crs":{"properties":{"name":"CRS84",` + unused + "}}"
  text = "{" \n".repeat(600_000)}{" ".repeat(1_200_000)}\{{unused},{crs},{features[1..]}"
  with_small_tool(() => {
    outcome = if each(true, false) {
      run_export(text)
    } else {
      run_command("- --cell 10 --out map --utm 37S", input: text)
    }

    expect outcome.exit_code == 0 and outcome.stdout.contains("residents counted: 1000\n")
  })
}
