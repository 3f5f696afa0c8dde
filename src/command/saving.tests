// The results' folder is complete or plainly incomplete, and the input is kept.
import server/scenarios { CommandResult, check_concurrent, read_file, run_command, write_file }
import /src/main { homes, refusal, results_in, run_rows, totals, with_tool }

test "a mistake in the input leaves the last results alone" with scenarios {
  with_tool(() => {
    _ = run_command("in --cell 10 --out map")
    expect run_command("- --cell 10 --out map", input: "{homes}shed,many,POLYGON")
      == refusal(1, "line 6: residents must be a whole number from 0 to 1,000,000,000,000")
    expect read_file("map/totals.txt") == totals
  })
}

test "files that can't be used" with scenarios {
  with_tool(() => {
    expect run_command("x --cell 10 --out map") == refusal(2, `"x": no such file or folder`)
    expect run_command("in --cell 10 --out in").exit_code == 3
  })
}

test "an input that a result would replace is refused, and kept" with scenarios {
  (file, folder) = each(("cells.csv", "."), ("map/cells.csv", "map"))
  with_tool(() => {
    write_file(file, homes)
    expect run_command("{file} --cell 10 --out {folder}")
      == refusal(2, "the results would replace the input")
    expect read_file(file) == homes
  })
}

test "two runs into one folder don't mix their files" with scenarios {
  with_tool(() => check_concurrent("in --cell 10 --out map", "in --cell 7 --out map"))
}

test "whatever fails, a folder that has totals has all the files of one run" with scenarios {
  set_time_limit(120s)
  with_tool(() => {
    _ = run_command("in --cell 10 --out wanted")
    _ = run_command("- --cell 7 --out map --utm 37S", input: "id,residents,wkt")
    (earlier, wanted) = (results_in("map"), results_in("wanted"))

    outcome = simulate(() => run_command("in --cell 10 --out map"))
    found = results_in("map")
    expect found == wanted or (outcome.exit_code != 0 and (found == earlier or found[0] is none))

    expect run_command("in --cell 10 --out map") == CommandResult { stdout: totals }
    expect results_in("map") == wanted
  })
}

test "the images' zone is saved beside them, until a run has none" with scenarios {
  (zone, code) = each(("37S", 32737), ("1n", 32601))
  file = each("map/residents.png.aux.xml", "map/roof.png.aux.xml")
  with_tool(() => {
    _ = run_rows([], "--utm {zone}")
    expect read_file(file) == "<PAMDataset><SRS>EPSG:{code}</SRS></PAMDataset>\n"
    expect run_rows([]).exit_code == 0 and read_file(file) is none
  })
}
