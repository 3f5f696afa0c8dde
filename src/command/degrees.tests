// Corners that are longitudes and latitudes.
import random
import server/scenarios { CommandResult, read_file, run_command }
import /src/drawing
import /src/main { expect_left_out, run_rows, success, unreadable, with_tool }
import /src/outline { Point }
import /src/utm { Degrees, Zone }
import ./exports { bracketed, export }

// Writes a MULTIPOLYGON's coordinates between brackets of either kind, and closes each ring.
fn nested(parts: [drawing.Part], brackets: Str, write: fn(Point) -> Text) -> Text {
  bracketed(brackets, parts.map(part => {
    bracketed(brackets, part.map(ring => bracketed(brackets, (ring + [ring[0]]).map(write))))
  }))
}

// Puts a drawing in the zone 60N, where the equator meets the 180th meridian.
fn in_degrees(corner: Point, step: F64) -> Degrees {
  east = step * F64(corner.x)
  Degrees {
    longitude: east + if east > 0.0 { -180.0 } else { 180.0 },
    latitude: step * F64(corner.y),
  }
}

// A feature's number isn't a row's line, so that's left off.
fn cells_and_reason() -> (Text?, Text?) {
  listed = read_file("map/left-out.csv") else panic("it wasn't written")
  (read_file("map/cells.csv"), listed.cut_text("way/1").1)
}

test "outlines in degrees get a hint" with scenarios {
  outline = "POLYGON ((36.7871 -1.3131,36.7872 -1.3131,36.7872 -1.3132,36.7871 -1.3131))"
  with_tool(() => {
    outcome = run_command("- --cell 10 --out map", input: "id,residents,wkt\na,4,\"{outline}\"")
    stderr = "roof-area: most outlines have no area. Are they in degrees instead of metres?\n"
    expect outcome == CommandResult { ..success((0, 0), "0", (1, 4)), stderr }
  })
}

test "corners in degrees are projected, unless they're outside the zone" with scenarios {
  on_edge = "33 -0.00002,33.00004 -0.00002,33.00004 0.00002,33 0.00002,33 -0.00002"
  over = "32.9999999 0.0001,33.0000399 0.0001,33.0000399 0.00014,32.9999999 0.00014"
  swapped = "-1.313 36.789,-1.313 36.78904,-1.31296 36.78904,-1.31296 36.789,-1.313 36.789"
  metres = "253000 9854000,253004 9854000,253004 9854004,253000 9854004,253000 9854000"
  with_tool(() => {
    expect run_rows(
      [
        ("on-the-edge-and-equator", 5, "POLYGON (({on_edge}))"),
        ("over", 2, "POLYGON (({over},32.9999999 0.0001))"),
        ("swapped", 4, "POLYGON (({swapped}))"),
        ("metres", 8, "POLYGON (({metres}))"),
      ],
      "--utm 37s",
    ) == success((1, 5), "19.900296", (3, 14))
    expect_left_out([
      "3,over,2,outside the zone",
      "4,swapped,4,outside the zone",
      "5,metres,8,outside the zone",
    ])
  })
}

test "outside the zone comes after unreadable, and before too large" with scenarios {
  with_tool(() => {
    expect run_rows(
      [
        ("both", 1, "POLYGON ((0 0,1 0,0 0),(1 1,2 2))"),
        ("stray", 2, "POLYGON ((39 0,39 1,3 1,39 0))"),
        ("huge", 4, "POLYGON ((39 0,39 1,39 -{"9".repeat(400)},39 0))"),
        ("wide", 8, "POLYGON ((39 0,39 1,38 1,39 0))"),
        ("speck", 16, "POLYGON ((39 0,39 0.000000001,39.000000001 0,39 0.000000002))"),
      ],
      "--utm 37S",
    ) == success((0, 0), "0", (5, 31))
    expect_left_out([
      "2,both,1,\"{unreadable("a ring doesn't end where it starts", 33)}\"",
      "3,stray,2,outside the zone",
      "4,huge,4,outside the zone",
      "5,wide,8,too large",
      "6,speck,16,no area",
    ])
  })
}

test "a building in degrees gets just what its projected corners get in metres" (seed: u64)
    with scenarios {
  set_time_limit(120s)
  var rng = random.new(seed)
  var parts = drawing.sound_building(edit rng)
  if rng.below(5) == 0 { drawing.tangle(edit rng, edit parts) }

  // Rounding flattens, tangles or bends the smallest, and the largest are too large.
  step = [1e-10, 1e-9, 3e-9, 1e-7, 3e-6, 2e-4][rng.below(6)]
  metres = nested(parts, "()", corner => {
    zone = Zone { number: 60, hemisphere: :north }
    Point { x, y } = zone.project(in_degrees(corner, step)) else panic("it's in the zone")
    "{drawing.metres(x)} {drawing.metres(y)}"
  })

  degrees = nested(parts, "()", corner => {
    Degrees { longitude, latitude } = in_degrees(corner, step)
    "{longitude.without_exponent()} {latitude.without_exponent()}"
  })

  positions = nested(parts, "[]", corner => {
    Degrees { longitude, latitude } = in_degrees(corner, step)
    "[{longitude},{latitude}]"
  })

  with_tool(() => {
    wanted = (run_rows([("way/1", 997, "MULTIPOLYGON {metres}")]).stdout, cells_and_reason())
    from_csv = run_rows([("way/1", 997, "MULTIPOLYGON {degrees}")], "--utm 60N")
    expect (from_csv.stdout, cells_and_reason()) == wanted

    shape = "\{\"type\":\"MultiPolygon\",\"coordinates\":{positions}}"
    from_geojson =
      run_command("- --cell 10 --out map --utm 60N", input: export([(`{"residents":997}`, shape)]))
    expect (from_geojson.stdout, cells_and_reason()) == wanted
  })
}
