// Which outlines are listed instead of being counted, and why.
import csv
import random
import server/scenarios { read_file, run_command }
import /src/drawing
import /src/main {
  cells_header, expect_left_out, run_rows, success, unreadable, with_small_tool, with_tool,
}
import /src/outline { Point }
import /src/wkt

// Moves a corner or a whole part, or adds a ring that's only a point, about as far as is allowed or
// very much farther.
fn mistype(edit rng: random.Rng, edit parts: List<drawing.Part>) {
  distance =
    [-1, 1][rng.below(2)] * [499_900 + rng.below(140), 10.pow(6 + rng.below(5))][rng.below(2)]
  (east, north) = if rng.below(2) == 0 { (distance, 0) } else { (0, distance) }
  edit part = parts[rng.below(parts.size)]
  match rng.below(3) {
    0 => {
      edit ring = part[rng.below(part.size)]
      edit corner = ring[rng.below(ring.size)]
      corner = Point { x: corner.x + east, y: corner.y + north }
    }
    1 => part = part.map(ring => ring.map(p => Point { x: p.x + east, y: p.y + north }))
    else => part.push([Point { x: east, y: north }])
  }
}

const long_rows: List<(Str, Int, Str)> = [
  ("exact", 7, "POLYGON ((0 0,500 0,500 2,0 2,0 0))"),
  ("over", 11, "POLYGON ((0 10,2 10,2 510.001,0 510.001,0 10))"),
  (
    "apart",
    2,
    "MULTIPOLYGON (((0 -9,4 -9,4 -5,0 -5,0 -9)),((600 -9,604 -9,604 -5,600 -5,600 -9)))",
  ),
]

fn house_with_courtyard_from(y: Str) -> Text {
  "POLYGON ((0 0,10 0,10 10,0 10,0 0),(5 {y},7 4,3 4,5 {y}))"
}

// An outline that may be tangled, and may have a piece replaced, cut out or cut off.
fn damaged_outline(edit rng: random.Rng) -> Text {
  var parts = drawing.sound_building(edit rng)
  if rng.below(4) == 0 { drawing.tangle(edit rng, edit parts) }
  text = drawing.as_wkt(parts)
  if rng.below(3) == 0 { return text }

  start = [0, rng.below(text.size)][rng.below(2)]
  end = [start, start + 1, text.size][rng.below(3)]
  pieces = ["", " ", ",", "(", ")", "\"", "é", "nan", "1e3", "7", "999999999", "POINT (1 2)"]
  "{text[..start]}{pieces[rng.below(pieces.size)]}{text[end..]}"
}

test "a home whose northing lost a digit is listed" with scenarios {
  typo = "POLYGON ((253000 9854000,253004 985400,253004 9854004,253000 9854004,253000 9854000))"
  home = "POLYGON ((253010 9854000,253014 9854000,253014 9854004,253010 9854004,253010 9854000))"
  with_small_tool(() => {
    expect run_rows([("typo", 4, typo), ("home", 5, home)]) == success((1, 5), "16", (1, 4))
    expect_left_out(["2,typo,4,too large"])
    expect read_file("map/cells.csv") == "{cells_header}25301,985400,253010,9854000,1,5,16,0.16\n"
  })
}

test "a building is too large just if two corners are over 500 m apart, and then costs nothing" (
  seed: u64,
) with scenarios {
  set_time_limit(120s)
  var rng = random.new(seed)
  var parts = drawing.sound_building(edit rng)
  if rng.below(3) == 0 { drawing.tangle(edit rng, edit parts) }
  mistype(edit rng, edit parts)
  corners = parts.flat_map(part => part.flat_map(ring => copy ring))
  is_too_large = corners.any(a => corners.any(b => a.x - b.x > 500_000 or a.y - b.y > 500_000))

  with_small_tool(() => {
    outcome = run_rows([("a", 4, drawing.as_wkt(parts))], each("", "--window 0,0,10,10"))
    if is_too_large {
      expect outcome == success((0, 0), "0", (1, 4)) and read_file("map/cells.csv") == cells_header
      expect_left_out(["2,a,4,too large"])
    } else {
      expect outcome.exit_code == 0
      expect read_file("map/left-out.csv") is some(listed) and not listed.contains("too large")
    }
  })
}

test "an outline may be just as wide as the limit, which can be changed" with scenarios {
  with_tool(() => {
    expect run_rows(long_rows) == success((1, 7), "1000", (2, 13))
    expect run_rows(long_rows, "--max-width 500.001") == success((2, 18), "2000.002", (1, 2))
    expect_left_out(["4,apart,2,too large"])

    speck = "POLYGON ((0 0,0.0014 0,-0.0004 0.001,0 0))"
    expect run_rows([("speck", 1, speck)], "--max-width 0.001")
      == success((1, 1), "0.0000005", (0, 0))
  })
}

test "a courtyard and a lean-to that are snapped to a slanted wall are counted" with scenarios {
  roof = "(0 0,10 1,10 10,0 10,0 0)"
  yard = "POLYGON ({roof},(5.004 0.5004,7 4,3 4,5.004 0.5004))"
  lean_to = "MULTIPOLYGON (({roof}),((2.006 0.2006,2 -2,6 -2,6.004 0.6004,2.006 0.2006)))"
  with_tool(() => {
    expect run_rows([("yard", 9, yard), ("lean-to", 6, lean_to)])
      == success((2, 15), "192.601", (0, 0))
  })
}

test "a wall bends by up to 2 mm, and only if it has to" with scenarios {
  (two_out, three_out) = (house_with_courtyard_from("-0.002"), house_with_courtyard_from("-0.003"))
  one_in = house_with_courtyard_from("0.001")
  with_tool(() => {
    expect run_rows([("two-out", 1, two_out), ("three-out", 2, three_out), ("one-in", 4, one_in)])
      == success((2, 5), "184.008", (1, 2))
    expect_left_out(["3,three-out,2,courtyard outside the roof or parts that overlap"])
  })
}

test "outlines that can't be read are listed, and a height may be nan" with scenarios {
  rows = `
    id,residents,wkt
    blank,1,
    point,2,"POINT (1 2)"
    open,4,"POLYGON ((0 0,4 0,4 4,0 4))"
    far,8,"POLYGON ((0 0,4 0,4 985400400,0 0))"
    flat,16,"POLYGON Z ((0 0 nan,4 0 NaN,4 4 nan,0 0 nan))"
    `
  with_tool(() => {
    expect run_command("- --cell 10 --out map", input: rows) == success((1, 16), "8", (4, 15))
    expect_left_out([
      "2,blank,1,\"{unreadable("expected POLYGON or MULTIPOLYGON", 1)}\"",
      "3,point,2,\"{unreadable("expected POLYGON or MULTIPOLYGON", 1)}\"",
      "4,open,4,\"{unreadable("a ring doesn't end where it starts", 27)}\"",
      "5,far,8,\"{unreadable("a coordinate is beyond 100,000 km", 21)}\"",
    ])
  })
}

test "whatever its outline is, each row is counted or listed, in order" (seed: u64) with scenarios {
  set_time_limit(120s)
  var rng = random.new(seed), writer = csv.Writer.for_programs(',')
  outlines = List.filled_by(12, _ => damaged_outline(edit rng))

  // Each row has its own bit of the residents, so a total shows just which rows are in it.
  writer.write_row(["id", "residents", "wkt"])
  for i, text in outlines { writer.write_row(["b{i}", "{1 << i}", text]) }
  input = writer.take_text()

  with_tool(() => {
    outcome = run_command("- --cell 10 --out map", input: input)
    expect outcome.exit_code == 0
    listed = csv.rows(read_file("map/left-out.csv") else panic("it wasn't written"), ',')
    cells = csv.rows(read_file("map/cells.csv") else panic("it wasn't written"), ',')
    counted = cells[1..].sum(row => row[5].to_int() else panic("residents are whole"))
    expect outcome.stdout.contains("residents counted: {counted}\n")
    expect outcome.stdout.contains("residents left out: {(1 << outlines.size) - 1 - counted}\n")

    var next = 1
    for i, text in outlines {
      is_listed = (counted & (1 << i)) == 0
      if is_listed { expect listed[next][..3] == ["{i + 2}", "b{i}", "{1 << i}"] }
      _ = wkt.parse(text) catch e {
        offset = e.offset else panic("a mistake in WKT has a place")
        expect is_listed and listed[next][3..] == [unreadable(e.mistake.message, offset + 1)]
      }

      if is_listed { next += 1 }
    }

    expect next == listed.size
  })
}

test "a spike whose tip is on a wall is listed, and one that meets nothing is counted"
    with scenarios {
  through = "0 0,4 0,4 2,0 2,-1 3,0 2,-3 2,0 2,-1 3,0 2,4 2,4 4,0 4,0 2,-1 3,0 2,0 0"
  with_tool(() => {
    expect run_rows([
      ("through", 1, "POLYGON (({through}))"),
      ("to-the-wall", 2, "POLYGON ((0 0,4 0,4 2,0 2,4 2,4 4,0 4,0 0))"),
      ("free", 4, "POLYGON ((0 0,4 0,4 2,7 2,7 2,4 2,4 4,0 4,0 0))"),
    ]) == success((1, 4), "16", (2, 3))
    expect_left_out(["2,through,1,crosses itself", "3,to-the-wall,2,crosses itself"])
  })
}
