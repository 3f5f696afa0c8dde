// Telling GeoJSON from CSV, and which exports are mapped or refused.
import json
import random
import server/scenarios { run_command }
import /src/main {
  disk_contents, expect_left_out, refusal, results_in, success, with_small_tool, with_tool,
}
import ./exports { bow_tie, compound, export, house, run_export, two_parts }

const wrong_crs = "the collection's crs doesn't name WGS 84. Export it as WGS 84 (EPSG:4326)"

fn crs_named(name: Str) -> Text {
  `"crs":{"type":"name","properties":{"name":` + json.encode(name) + "}}"
}

// An export of one house, with a member of its own before or after the features.
fn export_with(member: Str, is_first: Bool) -> Text {
  plain = export([(`{"residents":4}`, house)])
  if is_first { "\{{member},{plain[1..]}" } else { "{plain.trim_suffix("}")},{member}}" }
}

// A `crs` member, and whether it's one that's accepted.
fn some_crs(edit rng: random.Rng) -> (Text, Bool) {
  starts = ["", ":", "EPSG:", "urn:ogc:def:crs:EPSG::", "http://a/4326/", "a/b:", "CRS84:b/"]
  right = ["CRS84", "crs84", "Crs84", "4326", "4979"]
  wrong = ["", "4210", "32737", "14326", "43260", "04326", " 4326", "4326/", "4979:0", "CRS84h"]
  is_right = rng.below(2) == 0
  last = if is_right { right[rng.below(right.size)] } else { wrong[rng.below(wrong.size)] }
  name = "{starts[rng.below(starts.size)]}{last}"
  (shape, is_accepted) = [
    ("null", true),
    (`{"type":"name","properties":{"name":NAME}}`, is_right),
    (`{"properties":{"code":[4210],"name":NAME,"a":{"name":"4210"}},"name":"4210"}`, is_right),
    (`{"properties":{"name":"4326","name":NAME}}`, is_right),
    (`{"properties":{"name":"4326"},"properties":{"name":NAME}}`, is_right),
    (`{"properties":{"name":NAME},"properties":null}`, false),
    (`{"properties":{"name":[NAME]}}`, false),
    (`{"properties":{"name":4326}}`, false),
    (`{"properties":{"href":NAME},"name":NAME}`, false),
    (`{"properties":NAME}`, false),
    ("NAME", false),
    ("\{}", false),
    ("false", false),
  ][rng.below([2, 13][rng.below(2)])]
  ("\"crs\":{shape.replace("NAME", json.encode(name))}", is_accepted)
}

test "an export is mapped as it comes" with scenarios {
  with_tool(() => {
    expect run_export(export([
      (`{"building":"house","residents":"5"}`, house),
      (`{"id":2,"Residents":12}`, compound),
      (`{"residents":3.0}`, two_parts),
      (`{"residents":1}`, bow_tie),
      (`{"residents":2}`, `{"type":"Point","coordinates":[36.789,-1.313]}`),
      (`{"residents":4,"id":6.0}`, "null"),
    ])) == success((3, 20), "141.6218655", (3, 7))
    expect_left_out([
      "4,way/1,1,crosses itself",
      "5,way/1,2,unreadable outline: expected a Polygon or a MultiPolygon",
      "6,6.0,4,unreadable outline: the feature has no geometry",
    ])
  })
}

test "GeoJSON may follow a byte order mark and white space" with scenarios {
  start = each("", "\n ", "\u{feff}", "\u{feff} \r\t\n\n", "\u{feff}{" ".repeat(9000)}")
  text = `
    {"features":[{"geometry":{"coordinates":[[[36.789,-2e-05,1795.5],[36.78904,-2e-05,1795.5],
    [36.78904,2E-5,1795.5],[36.789,2E-5,1795.5],[36.789,-2e-05,1795.5]]],"type":"Polygon"},
    "properties":{"note":"a \"}]","old":{"residents":99},"residents":1.2e1},"type":"Feature"}],
    "name":"equator","type":"FeatureCollection"}
    `
  with_tool(() => {
    expect run_command("- --cell 10 --out map --utm 37S", input: "{start}{text}\n")
      == success((1, 12), "19.704496", (0, 0))
  })
}

test "white space before CSV is still CSV's" with scenarios {
  (start, message) = each(
    ("\u{feff}\n\r\n", "line 4: a quote isn't closed"),
    ("\u{feff}{" ".repeat(9000)}", "line 2: a quote isn't closed"),
    ("\n \n\n", "line 2: no column is named id"),
    ("\n\u{feff}", "line 2: no column is named id"),
    ("\r{" ".repeat(9000)}", "line 1: a CR isn't followed by an LF"),
    ("\r\r\n", "line 1: a CR isn't followed by an LF"),
  )
  with_tool(() => {
    expect run_command("- --cell 10 --out map", input: "{start}id,residents,wkt\n\"")
      == refusal(1, message)
  })
}

test "an export that's refused writes nothing" with scenarios {
  home = (`{"residents":5}`, house)
  stray = house.replace("36.", "44.").replace("-1.", "50.")
  with_tool(() => {
    expect run_command("- --cell 10 --out map", input: export([home]))
      == refusal(2, "GeoJSON is in degrees, so it needs --utm")

    cut = export([home]).trim_suffix("]}")
    expect run_export(cut)
      == refusal(1, "expected a comma or a closing bracket, at byte {cut.size + 1} of the JSON")
    expect run_export(export([home, (`{"residents":2.5}`, "null")]))
      == refusal(1, "feature 2: residents must be a whole number from 0 to 1,000,000,000,000")

    wide = run_export(export([home, (home.0, stray)]))
    expect wide.exit_code == 2 and wide.stderr.starts_with("roof-area: feature 2: the outlines")
    expect results_in("map").all(file => file is none)
  })
}

test "an export in Arc 1960 is refused, and one that says it's in WGS 84 is mapped" with scenarios {
  with_tool(() => {
    expect run_export(export_with(crs_named("urn:ogc:def:crs:EPSG::4210"), is_first: false))
      == refusal(1, wrong_crs)
    expect run_export(export_with(crs_named("urn:ogc:def:crs:OGC:1.3:CRS84"), is_first: true))
      == success((1, 4), "19.708966", (0, 0))
  })
}

test "an export is mapped just if each crs is WGS 84, and otherwise changes no file" (seed: u64)
    with scenarios {
  set_time_limit(120s)
  var rng = random.new(seed)
  members = List.filled_by(1 + rng.below(2), _ => some_crs(edit rng))
  text = export_with(members.map(member => member.0).join(","), is_first: rng.below(2) == 0)
  with_tool(() => {
    if rng.below(2) == 0 { _ = run_command("in --cell 10 --out map") }
    earlier = disk_contents()
    outcome = run_command("- --cell 10 --out map --utm 37S", input: text)
    if members.all(member => member.1) {
      expect outcome == success((1, 4), "19.708966", (0, 0)) and disk_contents() != earlier
    } else {
      expect outcome == refusal(1, wrong_crs) and disk_contents() == earlier
    }
  })
}

test "a crs inside a feature is ignored" with scenarios {
  place = each(`"id"`, `"residents"`, `"coordinates"`)
  text = export([(`{"residents":4}`, house)]).replace(place, "{crs_named("EPSG:4210")},{place}")
  with_tool(() => {
    expect run_export(text) == success((1, 4), "19.708966", (0, 0))
  })
}

test "an export takes memory for one feature, wherever its bulk is" with scenarios {
  set_time_limit(120s)
  properties = "\{\"residents\":1,\"note\":\"{"x".repeat(1000)}\"}"
  features = export(List.filled(1000, (properties[..], house))).replace("\n", "")
  unused = "\"unused\":[{"\"abcdefghi\",".repeat(100_000)}0]"
  crs = `"crs":{"properties":{"name":"CRS84",` + unused + "}}"
  text = "{" \n".repeat(600_000)}{" ".repeat(1_200_000)}\{{unused},{crs},{features[1..]}"
  with_small_tool(() => {
    outcome = if each(true, false) {
      run_export(text)
    } else {
      run_command("- --cell 10 --out map --utm 37S", input: text)
    }

    expect outcome.exit_code == 0 and outcome.stdout.contains("residents counted: 1000\n")
  })
}
