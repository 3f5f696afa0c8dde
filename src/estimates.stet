// Estimates a building's residents from its roof.

// In thousandths of a square metre.
pub type AreaPerPerson = Int where 100 <= it <= 10_000_000

// Takes twice the roof's area in square millimetres, which is exact.
pub fn residents_under(twice_area: i128, per_person: AreaPerPerson) -> i128 {
  require twice_area > 0

  // It's the nearest whole number, with halves rounded up, but a roof is never empty.
  spec square_mm = per_person * 1000
  claim result >= 1 and twice_area < (2 * result + 1) * square_mm
  claim result == 1 or (2 * result - 1) * square_mm <= twice_area

  max((twice_area + per_person * 1000) / (per_person * 2000), 1)
}

expect residents_under(20_000_000, 4000) == 3
expect residents_under(19_999_999, 4000) == 2
expect residents_under(1, 10_000_000) == 1
