// The plain way to measure a roof in a cell, which the tests compare the walk with. It clips each
// ring to the cell, in fractions of any size, and takes the area of what's left.
import big { Integer }
import ./outline { Point }

// The point (x / w, y / w), where w is positive.
data Vertex { x: Integer, y: Integer, w: Integer }

// Keeps the part of a ring where a * x + b * y + c isn't negative.
fn clip(ring: [Vertex], a: Int, b: Int, c: Int) -> List<Vertex> {
  depths = ring.map(v => v.x.mul_int(a).add(v.y.mul_int(b)).add(v.w.mul_int(c)))
  var kept = List<Vertex>()
  for i, p in ring {
    j = (i + 1) % ring.size
    if depths[i].sign() >= 0 { kept.push(p) }
    if depths[i].sign() * depths[j].sign() < 0 {
      q = ring[j]
      (s, t) = (depths[j].abs(), depths[i].abs())
      kept.push(Vertex {
        x: p.x.mul(s).add(q.x.mul(t)),
        y: p.y.mul(s).add(q.y.mul(t)),
        w: p.w.mul(s).add(q.w.mul(t)),
      })
    }
  }

  kept
}

// Returns twice the ring's area, as a numerator and a denominator.
fn shoelace(ring: [Vertex]) -> (Integer, Integer) {
  var top = Integer.from_int(0), bottom = Integer.from_int(1)
  for i, p in ring {
    q = ring[(i + 1) % ring.size]
    top = top.mul(p.w).mul(q.w).add(p.x.mul(q.y).sub(q.x.mul(p.y)).mul(bottom))
    bottom = bottom.mul(p.w).mul(q.w)
  }

  (top.abs(), bottom)
}

// The first ring is the roof, and the rest are courtyards. The result is in square micrometres,
// rounded up.
pub fn area_in_square(rings: [List<Point>], west: Int, south: Int, size: Int) -> i128 {
  area_of_parts([copy rings], west, south, size)
}

// The same, for a building in several parts. Only their sum is rounded.
pub fn area_of_parts(parts: [List<List<Point>>], west: Int, south: Int, size: Int) -> i128 {
  var top = Integer.from_int(0), bottom = Integer.from_int(1)
  for rings in parts {
    for i, corners in rings {
      var ring = corners.map(corner => Vertex {
        x: Integer.from_int(corner.x - west),
        y: Integer.from_int(corner.y - south),
        w: Integer.from_int(1),
      })

      for (a, b, c) in [(1, 0, 0), (0, 1, 0), (-1, 0, size), (0, -1, size)] {
        ring = clip(ring, a, b, c)
      }

      (numerator, denominator) = shoelace(ring)
      top = top.mul(denominator).add(numerator.mul(bottom).mul_int(if i == 0 { 1 } else { -1 }))
      bottom = bottom.mul(denominator)
    }
  }

  division = top.mul_int(500_000).div_rem_floor(bottom) else panic("w is positive")
  area = division.quotient.to_i128() else panic("it's no larger than the square")
  if division.remainder.is_zero() { area } else { area + 1 }
}
