import ./wkt

fn verdict_on(text: Str) -> Verdict { inspect(wkt.parse(text), 500_000) }

test "a ring that crosses itself by a hair gets no second look" {
  // Bending the south wall through the courtyard's corner would take it clear of the notch.
  roof = "(0 0,10 0,10 10,5 -0.001,0 10,0 0)"
  expect verdict_on("POLYGON ({roof},(4 -0.002,2 2,1 2,4 -0.002))") is :faulty(:crosses_itself)
}

test "a building that's no better for bending keeps its first reason" {
  // Bending takes the south wall across the notch, or leaves no area.
  notched = "(0 0,10 0,10 10,5 0.001,0 10,0 0),(4 0.002,2 -1,3 -1,4 0.002)"
  filled = "(0 0,10 0,10 10,0 0),(0 0,5 -0.001,10 0,10 10,0 0)"
  (rings, second) = each((notched, Fault.crosses_itself), (filled, Fault.no_area))
  expect bend(wkt.parse("POLYGON ({rings})")) is some(bent) and find_fault(bent) == second
  expect verdict_on("POLYGON ({rings})") is :faulty(:rings_clash)
}

test "a second look doesn't excuse a tip on a wall, or one that bending puts there" {
  courtyards =
    each("(2 3,0 3,2 3,3 2,3 4,2 3)", "(2 3,0.001 3,2 3,3 2,3 4,2 3),(4 -0.001,5 1,4 1,4 -0.001)")
  expect verdict_on("POLYGON ((0 0,6 0,6 6,0 6,0 0),{courtyards})") is :faulty(:rings_clash)
}
