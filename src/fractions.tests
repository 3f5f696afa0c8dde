fn over(numerator: i128, denominator: i128) -> Fraction { Fraction { numerator, denominator } }

const largest_denominator = i128(2 * grid.max_coordinate) * (2 * grid.max_coordinate)

test "only the sum is rounded" {
  expect total_area([]) == 0
  expect total_area([over(1, 3)]) == 166_667
  expect total_area([over(1, 3), over(1, 3), over(1, 3)]) == 500_000
  expect total_area([over(1, 3), over(1, 7), over(-31, 21), over(5, 5)]) == 0
}

test "a sliver that's too thin for the estimate isn't lost" {
  fractions = [over(-1, largest_denominator), over(1, largest_denominator - 1)]
  expect quick_total(fractions) is none
  expect total_area(fractions) == 1
}

type Divisor = Int where 1 <= it <= 10

test "both ways of adding agree with a common denominator" (terms: List<(i32, Divisor)>) {
  common = 2520
  expected =
    (terms.sum(((n, d)) => i128(n) * (common / d)) * 500_000 + common - 1).floor_div(common)
  fractions = terms.map(((n, d)) => over(n, d))
  expect total_area(fractions) == expected
  expect exact_total(fractions) == expected
}
