// Which cells get a building's residents, when some are eaves or when they tie.
import csv
import server/scenarios { CommandResult, read_file, read_file_bytes, run_command }
import /src/main { cells_header, expect_image, run_rows, success, with_estimates, with_tool }

const block = "POLYGON ((0 0,10.2 0,10.2 5,0 5,0 0))"

fn with_eaves(outcome: CommandResult, count: Int) -> CommandResult {
  CommandResult { stdout: "{outcome.stdout}eaves passed over: {count}\n" }
}

fn expect_cells(lines: [Str]) {
  expect read_file("map/cells.csv") == "{cells_header}{lines.join("\n")}\n"
}

// Runs a rectangle of whole cells. Returns the number of each cell that has someone, from 1 in the
// south-west and row by row.
fn occupied_cells(residents: Int, columns: Int, rows: Int) -> List<Int> {
  (east, north) = (10 * columns, 10 * rows)
  outline = "POLYGON ((0 0,{east} 0,{east} {north},0 {north},0 0))"
  expect run_rows([("a", residents, outline)]) == success((1, residents), "{east * north}", (0, 0))
  cells = csv.rows(read_file("map/cells.csv") else panic("it wasn't written"), ',')
  numbers = cells[1..].filter(cell => cell[5] != "0").map(cell => {
    [some(column), some(row)] = cell[..2].map(text => text.to_int()) else panic("they're whole")
    row * columns + column + 1
  })

  numbers.sorted()
}

test "a cell that only an eave reaches keeps its roof, and gets no residents" with scenarios {
  with_tool(() => {
    expect run_rows([("block", 102, block)]) == success((1, 102), "51", (0, 0))
    expect_cells(["0,0,0,0,1,100,50,0.5", "1,0,10,0,1,2,1,0.01"])
    roof = read_file_bytes("map/roof.png")

    outcome = run_rows([("block", 102, block)], "--eave 2")
    expect outcome == with_eaves(success((1, 102), "51", (0, 0)), 1)
    expect_cells(["0,0,0,0,1,102,50,0.5", "1,0,10,0,1,0,1,0.01"])
    expect read_file("map/totals.txt") == outcome.stdout and read_file_bytes("map/roof.png") == roof
    expect_image("map/residents.png", [[255, 1]])
  })
}

test "an eave has some roof, but less than the area" with scenarios {
  with_tool(() => {
    expect run_rows(
      [
        ("exactly", 51, block),
        ("under", 51, "POLYGON ((0 10,10.199 10,10.199 15,0 15,0 10))"),
        ("on-the-line", 7, "POLYGON ((0 20,10 20,10 25,0 25,0 20))"),
      ],
      "--eave 1",
    ) == with_eaves(success((3, 109), "151.995", (0, 0)), 1)
    expect_cells([
      "0,2,0,20,1,7,50,0.5",
      "0,1,0,10,1,51,50,0.5",
      "1,1,10,10,1,0,0.995,0.00995",
      "0,0,0,0,1,50,50,0.5",
      "1,0,10,0,1,1,1,0.01",
    ])
  })
}

test "the other cells share by their own roof" with scenarios {
  ell = "POLYGON ((0 0,20 0,20.5 0,20.5 2,20 2,20 3,10 3,10 6,0 6,0 0))"
  with_tool(() => {
    expect run_rows([("ell", 100, ell)], "--eave 1.5")
      == with_eaves(success((1, 100), "91", (0, 0)), 1)
    expect_cells(["0,0,0,0,1,67,60,0.6", "1,0,10,0,1,33,30,0.3", "2,0,20,0,1,0,1,0.01"])
  })
}

test "each building is judged alone, with all its parts and less its courtyards" with scenarios {
  parts = "((4 10,10.2 10,10.2 13,4 13,4 10)),((4 15,10.2 15,10.2 18,4 18,4 15))"
  yard = "(4 20,11 20,11 25,4 25,4 20),(8 20.1,10.9 20.1,10.9 24.9,8 24.9,8 20.1)"
  with_tool(() => {
    expect run_rows(
      [
        ("south", 9, "POLYGON ((4 0,10.2 0,10.2 3,4 3,4 0))"),
        ("north", 9, "POLYGON ((4 5,10.2 5,10.2 8,4 8,4 5))"),
        ("two-parts", 9, "MULTIPOLYGON ({parts})"),
        ("yard", 9, "POLYGON ({yard})"),
      ],
      "--eave 1",
    ) == with_eaves(success((4, 36), "95.48", (0, 0)), 3)
  })
}

test "an estimate goes by the whole roof, and only counted buildings have eaves" with scenarios {
  rows = `
    id,residents,wkt
    blank,,"POLYGON ((0 0,10.2 0,10.2 5,0 5,0 0))"
    shop,0,"POLYGON ((0 10,10.2 10,10.2 15,0 15,0 10))"
    crossed,3,"POLYGON ((0 20,10.2 25,10.2 20,0 25,0 20))"
    `
  with_tool(() => {
    expect run_command("- --cell 10 --out map --eave 2 --m2-per-person 2", input: rows)
      == with_eaves(with_estimates(success((2, 26), "102", (1, 3)), 1, 26), 2)
    expect read_file("map/cells.csv") == `
      column,row,west,south,buildings,residents,roof_m2,roof_fraction,estimated
      0,1,0,10,1,0,50,0.5,0
      1,1,10,10,1,0,1,0.01,0
      0,0,0,0,1,26,50,0.5,26
      1,0,10,0,1,0,1,0.01,0

      `
  })
}

test "a long eave is counted in each of its cells" with scenarios {
  long = "POLYGON ((-50 -10.05,50 -10.05,50 0,-50 0,-50 -10.05))"
  (area, count) = each(("0.501", 10), ("0.5", 0), ("0.001", 0))
  with_tool(() => {
    expect run_rows([("long", 500, long)], "--eave {area}")
      == with_eaves(success((1, 500), "1005", (0, 0)), count)
  })
}

test "eaves are found on the grid that --origin gives" with scenarios {
  with_tool(() => {
    expect run_rows([("block", 102, block)], "--origin 0.1,0 --eave 2")
      == with_eaves(success((1, 102), "51", (0, 0)), 2)
  })
}

test "a home that's all eaves keeps its residents where they were" with scenarios {
  rows: List<(Str, Int, Str)> = [
    ("hut", 3, "POLYGON ((1 1,2 1,2 2,1 2,1 1))"),
    ("on-a-corner", 8, "POLYGON ((9 9,11 9,11 11,9 11,9 9))"),
  ]
  with_tool(() => {
    (plain, cells) = (run_rows(rows), read_file("map/cells.csv"))
    expect run_rows(rows, "--eave {each("2", "10000", "2.0000")}") == with_eaves(plain, 0)
    expect read_file("map/cells.csv") == cells
  })
}

test "a building that's all eaves has them counted only if nobody lives there" with scenarios {
  with_tool(() => {
    expect run_rows(
      [
        ("hut", 3, "POLYGON ((1 1,2 1,2 2,1 2,1 1))"),
        ("on-a-corner", 8, "POLYGON ((9 9,11 9,11 11,9 11,9 9))"),
        ("shed", 0, "POLYGON ((19 1,21 1,21 2,19 2,19 1))"),
      ],
      "--eave 2",
    ) == with_eaves(success((3, 11), "7", (0, 0)), 2)
  })
}

test "people are spaced evenly through the rows of cells that tie" with scenarios {
  with_tool(() => {
    expect occupied_cells(15, columns: 3, rows: 10) == List.filled_by(15, i => 2 * i + 1)
    expect occupied_cells(3, columns: 3, rows: 3) == [2, 5, 8]
    expect occupied_cells(3, columns: 5, rows: 5) == [5, 13, 21]
  })
}
