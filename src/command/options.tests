// Which options are refused, and what their users are told.
import random
import server/scenarios { run_command }
import /src/main { disk_contents, refusal, success, with_small_tool, with_tool }

const two_homes = `
  id,residents,wkt
  a,4,"POLYGON ((36.78 -1.31,36.7801 -1.31,36.7801 -1.3101,36.78 -1.3101,36.78 -1.31))"
  b,4,"POLYGON ((36.781 -1.311,36.7811 -1.311,36.7811 -1.3111,36.781 -1.3111,36.781 -1.311))"
  `

const cell_in_degrees =
  "--cell is in metres, and not degrees. With --utm it must be at least 0.1 (see --help)"

test "an option that's out of range is refused by name" with scenarios {
  (option, values) = each(
    ("--origin", "5 0,100000001"),
    ("--window", "0,0,0,5"),
    ("--max-width", "0 -1 0.0005 500.0001 200000000.001 wide"),
    ("--utm", "37 0S 61N 37M"),
    ("--m2-per-person", "0 -4 0.099 4.0001 10000.001 some"),
    ("--eave", "0 -1 0.0005 2.0001 10000.001 some"),
  )
  with_tool(() => {
    for value in values.words() {
      outcome = run_command("in --cell 10 --out map {option} {value}")
      expect outcome.exit_code == 2 and outcome.stdout == "" and outcome.stderr.contains(option)
    }
  })
}

test "a cell that's meant as degrees is refused before it fills the memory" with scenarios {
  with_small_tool(() => {
    expect run_command("- --cell 0.001 --out map --utm 37S", input: two_homes)
      == refusal(2, cell_in_degrees)
    expect run_command("missing --cell 0.0001 --out map --utm 37S") == refusal(2, cell_in_degrees)
  })
}

test "with a zone, any cell under 0.1 is refused before the input is opened" (seed: u64)
    with scenarios {
  set_time_limit(120s)
  var rng = random.new(seed)

  // Most sizes in degrees have more places than a size in metres may.
  (digits, zeros) = (rng.below(10.pow(1 + rng.below(15))), 1 + rng.below(6))
  cell =
    ["0.{"0".repeat(zeros)}{digits}", "0.{digits}e-{zeros}", "-{digits}", "0.099"][rng.below(4)]
  options = ["--cell {cell} --utm 37S", "--utm=1n --cell={cell} --window 0,0,1,1"][rng.below(2)]
  with_tool(() => {
    if rng.below(2) == 0 { _ = run_command("in --cell 10 --out map") }
    earlier = disk_contents()
    expect run_command("{["in", "missing"][rng.below(2)]} --out map {options}")
      == refusal(2, cell_in_degrees)
    expect disk_contents() == earlier
  })
}

test "any other cell that's out of range is told its range or its places" with scenarios {
  range = "--cell: must be from 0.001 to 10000 (see --help)"
  places = "--cell has to be a number with at most 3 decimal places (see --help)"
  (options, message) = each(
    ("0", range),
    ("0.0005", places),
    ("10000.001", range),
    ("10000.001 --utm 37S", range),
    ("0.1005 --utm 37S", places),
    ("wide --utm 37S", places),
  )
  with_tool(() => {
    expect run_command("in --out map --cell {options}") == refusal(2, message)
  })
}

test "with a zone, a cell may be as small as 0.1 m" with scenarios {
  with_tool(() => {
    expect run_command("- --cell 0.1 --out map --utm 37S", input: two_homes)
      == success((2, 8), "246.295559", (0, 0))
  })
}
