// What the images show, and the maps that are too wide to show.
import random
import server/scenarios { CommandResult, read_file, run_command, write_file }
import /src/main {
  any_width, cells_header, expect_image, homes, refusal, run_rows, success, totals, with_small_tool,
  with_tool,
}

fn far_away(edit rng: random.Rng) -> Int {
  [-1, 1][rng.below(2)] * (1_000_000 + rng.below(9_000_000))
}

test "a neighbourhood's images" with scenarios {
  with_tool(() => {
    _ = run_command("in --cell 10 --out map")
    expect_image("map/residents.png", [[255, 0], [40, 40]])
    expect_image("map/roof.png", [[224, 0], [26, 23]])
    expect read_file("map/roof.pgw") == "0.3125\n0\n0\n-0.3125\n0.15625\n19.84375\n"
    expect read_file("map/residents.pgw") == read_file("map/roof.pgw")
    expect read_file("map/legend.txt") is some(legend) and legend.contains("to 20 (dark red)")
  })
}

test "a window changes the images, and not the totals" with scenarios {
  with_tool(() => {
    expect run_command("in --cell 10 --out map --window 10,-0.001,30,20")
      == CommandResult { stdout: totals }
    expect_image("map/residents.png", [[0, 0], [255, 0], [0, 0]])
  })
}

test "any window shows each cell in its own place" with scenarios {
  (west, south, columns, rows) = (each(-1..=1), each(-1..=1), each(1, 3), each(1, 2))
  shades = Map.of_pairs([((0, 1), u8(224)), ((0, 0), u8(26)), ((1, 0), u8(23))])
  window = "{10 * west},{10 * south + 9},{10 * (west + columns) - 9},{10 * (south + rows)}"
  with_tool(() => {
    _ = run_command("in --cell 10 --out map --window {window}")
    expect_image("map/roof.png", List.filled_by(rows, down => {
      List.filled_by(columns, across => shades.get((west + across, south + rows - 1 - down)) else 0)
    }))
  })
}

test "no buildings make a blank map" with scenarios {
  with_tool(() => {
    expect run_command("- --cell 10 --out map", input: "id,residents,wkt").exit_code == 0
    expect read_file("map/cells.csv") == cells_header
    expect_image("map/roof.png", [[0]])
  })
}

test "a window can't be wider than a PNG" with scenarios {
  with_tool(() => {
    expect run_command(
      "- --cell 0.001 --out map --window 0,0,2147483.648,1",
      input: "id,residents,wkt",
    )
      == refusal(
        2,
        "the images would be 2147483648 by 1000 cells. Choose less to show with --window",
      )
  })
}

test "a stray roof needs a window, and is still counted" with scenarios {
  advice = "Look for a stray corner, or choose less to show with --window"
  with_tool(() => {
    write_file(
      "in",
      "{homes}far,1,\"POLYGON ((250000 9850000,250001 9850000,250000 9850001,250000 9850000))\"",
    )
    expect run_command("in --cell 10 --out map")
      == refusal(2, "line 6: the outlines so far span 25001 by 985001 cells. {advice}")
    expect run_command("in --cell 10 --out map --window 0,0,20,20").stdout
      .contains("residents counted: 27")
  })
}

test "a stray roof at 0,0 needs a window too, and is counted outside it" with scenarios {
  home = "POLYGON ((253000 9854000,253004 9854000,253004 9854004,253000 9854004,253000 9854000))"
  rows: List<(Str, Int, Str)> = [("home", 5, home), ("stray", 2, "POLYGON ((0 0,3 0,3 3,0 3,0 0))")]
  with_tool(() => {
    outcome = run_rows(rows)
    expect outcome.exit_code == 2 and outcome.stdout == "" and outcome.stderr.contains("--window")
    expect run_rows(rows, "--window 253000,9854000,253020,9854020") == success((2, 7), "25", (0, 0))
  })
}

test "a roof with stray corners, if it's allowed, asks for a window before it fills the memory"
    with scenarios {
  stray = `typo,4,"POLYGON ((0 0,253005 0,253005 9854005,0 0))"`
  with_small_tool(() => {
    outcome = run_command("- --cell 10 --out map {any_width}", input: "{homes}{stray}")
    expect outcome.exit_code == 2 and outcome.stderr.contains("--window")
  })
}

test "whatever makes a map too wide is refused cheaply, unless it's left out" (seed: u64)
    with scenarios {
  set_time_limit(120s)
  var rng = random.new(seed)
  cell = ["0.5", "1", "10", "30"][rng.below(4)]
  (x, y) = (far_away(edit rng), far_away(edit rng))
  (ring, is_counted) = [
    ("0 0,4 0,{x} {y},0 0", true),                            // One stray corner.
    ("0 0,{x} 0,{x} {y},0 0", true),                          // Two.
    ("{x} {y},{x + 9000} {y},{x} {y + 9000},{x} {y}", true),  // A large roof, far from the rest.
    ("0 0,{x} {y},{x} 0,0 {y},0 0", false),                   // A bow tie.
  ][rng.below(4)]

  with_small_tool(() => {
    outcome = run_command(
      "- --cell {cell} --out map {any_width}",
      input: "{homes}a,4,\"POLYGON (({ring}))\"",
    )
    if is_counted {
      expect outcome.exit_code == 2 and outcome.stderr.contains("--window")
      expect read_file("map/cells.csv") is none
    } else {
      expect outcome.exit_code == 0 and outcome.stdout.contains("residents left out: 7")
    }
  })
}
