// Adds up the signed areas in a cell.
//
// A slanted edge meets the grid between millimetres, so these areas are fractions, each with its
// own denominator. Only their sum is rounded, and upward. So a cell where they cancel has exactly
// no roof, and one with the thinnest sliver has some.
import big { Integer }
import ./grid

// Twice an area, in square millimetres. The denominator is at most an edge's width times its
// height.
pub data Fraction { numerator: i128, denominator: Denominator }
pub type Denominator = i128 where it > 0

const area_per_unit = grid.area_per_square_mm / 2

// The estimate's extra binary places. `scale` times the largest denominator still fits in an i128.
const extra_bits = 32
const scale = area_per_unit << extra_bits

// The sum of some fractions is `top_of` over `bottom_of`, as they'd be added by hand.
pub spec fn top_of(fractions: [Fraction]) -> Int {
  last = fractions.last() else return 0
  others = fractions[..fractions.size - 1]
  top_of(others) * last.denominator + last.numerator * bottom_of(others)
}

pub spec fn bottom_of(fractions: [Fraction]) -> Int {
  claim result > 0

  last = fractions.last() else return 1
  bottom_of(fractions[..fractions.size - 1]) * last.denominator
}

// The fewest square micrometres that cover `top / bottom` halves of a square millimetre.
pub spec fn rounded_up(top: Int, bottom: Int) -> Int {
  claim if bottom > 0 { (result - 1) * bottom < top * 500_000 <= result * bottom }

  if bottom > 0 { -(-top * 500_000).floor_div(bottom) } else { 0 }
}

pub proof fn equal_fractions_round_alike(a: Int, b: Int, c: Int, d: Int) {
  require b > 0, d > 0, a * d == c * b
  claim rounded_up(a, b) == rounded_up(c, d)

  order_is_kept(rounded_up(a, b), a * 500_000, b, c * 500_000, d)
  order_is_kept(rounded_up(c, d), c * 500_000, d, a * 500_000, b)
}

proof fn order_is_kept(whole: Int, a: Int, b: Int, c: Int, d: Int) {
  require b > 0, d > 0, a * d == c * b, a <= whole * b
  claim c <= whole * d
}

// Returns the exact sum, rounded up to a square micrometre.
pub fn total_area(fractions: [Fraction]) -> i128 {
  claim result == rounded_up(top_of(fractions), bottom_of(fractions))

  quick_total(fractions) else exact_total(fractions)
}

// Adds in fixed point. Returns none if the sum is too near a whole number to tell how it rounds.
fn quick_total(fractions: [Fraction]) -> i128? {
  claim if result is some(area) { area == rounded_up(top_of(fractions), bottom_of(fractions)) }

  var at_least: i128 = 0, inexact = 0
  for at, fraction in fractions {
    invariant at_least * bottom_of(fractions[..at])
      <= top_of(fractions[..at]) * scale
      <= (at_least + inexact) * bottom_of(fractions[..at])

    Fraction { numerator, denominator } = fraction
    whole = numerator.floor_div(denominator)
    rest = (numerator - whole * denominator) * scale
    part = rest / denominator
    proof bounds_add(
      top_of(fractions[..at]) * scale,
      bottom_of(fractions[..at]),
      at_least,
      at_least + inexact,
      numerator * scale,
      denominator,
      whole * scale + part,
      whole * scale + part + if part * denominator != rest { 1 } else { 0 },
    )
    at_least += whole * scale + part
    if part * denominator != rest { inexact += 1 }
  }

  area = round_up(at_least + inexact)
  if round_up(at_least) == area { area } else { none }
}

proof fn bounds_add(a: Int, b: Int, low: Int, high: Int, c: Int, d: Int, least: Int, most: Int) {
  require b > 0, d > 0, low * b <= a <= high * b, least * d <= c <= most * d
  claim (low + least) * (b * d) <= a * d + c * b <= (high + most) * (b * d)
}

fn round_up(estimate: i128) -> i128 { -(-estimate >> extra_bits) }

fn exact_total(fractions: [Fraction]) -> i128 {
  claim result == rounded_up(top_of(fractions), bottom_of(fractions))

  var wholes: i128 = 0, top = Integer.from_int(0), bottom = Integer.from_int(1)
  for at, fraction in fractions {
    invariant (wholes * bottom.value() + top.value()) * bottom_of(fractions[..at])
      == top_of(fractions[..at]) * bottom.value()

    // Most are whole, and keeping those apart keeps the common denominator small.
    if fraction.numerator % fraction.denominator == 0 {
      wholes += fraction.numerator / fraction.denominator
      continue
    }

    denominator = Integer.from_i128(fraction.denominator)
    top = top.mul(denominator).add(Integer.from_i128(fraction.numerator).mul(bottom))
    bottom = bottom.mul(denominator)
  }

  proof equal_fractions_round_alike(
    wholes * bottom.value() + top.value(),
    bottom.value(),
    top_of(fractions),
    bottom_of(fractions),
  )
  negated = top.mul_int(-area_per_unit).div_rem_floor(bottom) else panic("no denominator is zero")
  wholes * area_per_unit - (negated.quotient.to_i128() else panic("a cell's area fits in an i128"))
}
