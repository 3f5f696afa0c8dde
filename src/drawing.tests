// Draws shapes for the tests, from plain rings to buildings with parts, courtyards and slanted
// walls, and writes them as WKT.
import random
import ./grid { Run }
import ./outline { Outline, Point }

// A part's first ring is its roof, and the rest are its courtyards.
pub type Part = List<List<Point>>

pub fn ring_of(corners: [(Int, Int)]) -> List<Point> { corners.map(((x, y)) => Point { x, y }) }

pub fn box(west: Int, south: Int, east: Int, north: Int) -> List<Point> {
  ring_of([(west, south), (east, south), (east, north), (west, north)])
}

pub fn outline_of(parts: [Part]) -> Outline {
  var traced = Outline()
  for part in parts {
    for i, ring in part {
      traced.add_ring(ring, if i == 0 { :roof } else { :courtyard })
    }
  }

  traced
}

// A run of one cell for each area. They're all in one place, since sharing doesn't look at that.
pub fn cells_with(areas: [Int]) -> List<Run> {
  areas.map(area => Run { row: 0, column: 0, length: 1, area })
}

const directions = [(1, 0), (1, 1), (0, 1), (-1, 1), (-1, 0), (-1, -1), (0, -1), (1, -1)]

// A corner lies in each direction from the centre, or in the four main ones and some others. Rings
// like these can't cross themselves.
fn star(edit rng: random.Rng, centre: Point, least: Int, most: Int) -> List<Point> {
  var ring = List<Point>()
  for (east, north) in directions {
    if east * north != 0 and rng.below(2) == 0 { continue }
    reach = least + rng.below(most - least + 1)
    ring.push(Point { x: centre.x + east * reach, y: centre.y + north * reach })
  }

  if rng.below(2) == 0 { ring.reverse() }
  ring
}

// Up to four parts, which are within 40 of zero, and fit together without any need to ask the
// sweep.
pub fn sound_building(edit rng: random.Rng) -> List<Part> {
  var parts = List<Part>()
  for plot in 0..=rng.below(2) {
    centre = Point { x: 38 * plot - 19, y: rng.below(41) - 20 }
    var roof: Part = [star(edit rng, centre, 15, 19)]
    match rng.below(4) {
      0 => {}
      1 => for east in [-4, 4] {
        roof.push(star(edit rng, Point { x: centre.x + east, y: centre.y }, 1, 3))
      }
      2 => roof.push(star(edit rng, centre, 1, 7))
      else => {
        roof.push(star(edit rng, centre, 5, 7))
        parts.push([star(edit rng, centre, 1, 2)])  // A hut in the courtyard.
      }
    }

    parts.push(roof)
  }

  parts
}

// Gives one of the rings a pair of walls that cross.
pub fn tangle(edit rng: random.Rng, edit parts: List<Part>) {
  edit part = parts[rng.below(parts.size)]
  edit ring = part[rng.below(part.size)]
  Point { x, y } = ring[0]
  knot =
    [(0, 0), (2, 2), (2, 0), (0, 2)].map(((east, north)) => Point { x: x + east, y: y + north })
  ring = knot + ring
}

pub fn as_wkt(parts: [Part]) -> Text {
  texts = parts.map(part => part.map(ring_text).join("),("))
  "MULTIPOLYGON ((({texts.join(")),((")})))"
}

fn ring_text(ring: List<Point>) -> Text {
  (ring + [ring[0]]).map(corner => "{metres(corner.x)} {metres(corner.y)}").join(",")
}

pub fn metres(mm: Int) -> Text {
  "{if mm < 0 { "-" } else { "" }}{mm.abs() / 1000}.{(mm.abs() % 1000).zero_pad(3)}"
}
