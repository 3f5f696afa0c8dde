// Adds up the signed areas in a cell.
//
// A slanted edge meets the grid between millimetres, so these areas are fractions, each with its
// own denominator. Only their sum is rounded, and upward. So a cell where they cancel has exactly
// no roof, and one with the thinnest sliver has some.
import big { Integer }
import ./grid

// Twice an area, in square millimetres. The denominator is at most an edge's width times its
// height.
pub data Fraction { numerator: i128, denominator: i128 }

const area_per_unit = grid.area_per_square_mm / 2

// The estimate's extra binary places. `scale` times the largest denominator still fits in an i128.
const extra_bits = 32
const scale = area_per_unit << extra_bits

// Returns the exact sum, rounded up to a square micrometre.
pub fn total_area(fractions: [Fraction]) -> i128 {
  quick_total(fractions) else exact_total(fractions)
}

// Adds in fixed point. Returns none if the sum is too near a whole number to tell how it rounds.
fn quick_total(fractions: [Fraction]) -> i128? {
  var at_least: i128 = 0, inexact = 0
  for fraction in fractions {
    Fraction { numerator, denominator } = fraction
    whole = numerator.floor_div(denominator)
    rest = (numerator - whole * denominator) * scale
    part = rest / denominator
    at_least += whole * scale + part
    if part * denominator != rest { inexact += 1 }
  }

  area = round_up(at_least + inexact)
  if round_up(at_least) == area { area } else { none }
}

fn round_up(estimate: i128) -> i128 { -(-estimate >> extra_bits) }

fn exact_total(fractions: [Fraction]) -> i128 {
  var wholes: i128 = 0, top = Integer.from_int(0), bottom = Integer.from_int(1)
  for fraction in fractions {
    // Most are whole, and keeping those apart keeps the common denominator small.
    if fraction.numerator % fraction.denominator == 0 {
      wholes += fraction.numerator / fraction.denominator
      continue
    }

    denominator = Integer.from_i128(fraction.denominator)
    top = top.mul(denominator).add(Integer.from_i128(fraction.numerator).mul(bottom))
    bottom = bottom.mul(denominator)
  }

  negated = top.mul_int(-area_per_unit).div_rem_floor(bottom) else panic("no denominator is zero")
  wholes * area_per_unit - (negated.quotient.to_i128() else panic("a cell's area fits in an i128"))
}
