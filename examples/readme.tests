import server/scenarios { run_command, write_file }
import /src/main { success, with_estimates, with_tool }

const lane: [u8] = embed "lane.csv"
const export: [u8] = embed "export.geojson"

test "the examples in README.md give the totals that it shows" with scenarios {
  with_tool(() => {
    write_file("lane.csv", lane)
    write_file("export.geojson", export)
    expect run_command("lane.csv --cell 10 --out map") == success((3, 26), "95", (1, 3))
    expect run_command("export.geojson --utm 37S --m2-per-person 4.5 --cell 10 --out map")
      == with_estimates(success((2, 28), "123.146638", (0, 0)), 1, 23)
  })
}
