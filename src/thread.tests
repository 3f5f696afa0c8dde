// Says what crossing means with no rule about corners or spikes. A ring is a loop of thread, and it
// doesn't cross itself if it can be pulled apart a little, so that it no longer meets itself.
import ./drawing { ring_of }
import ./outline { Point }

// East, north, west and south.
pub const ways = [(1, 0), (0, 1), (-1, 0), (0, -1)]

// Each corner must be one step from the last, in one of those ways.
pub fn can_be_pulled_apart(ring: [Point]) -> Bool { can_finish(ring, []) }

// Steps between the same two points lie side by side, in lanes. This tries every choice of lanes
// for the steps that don't have one yet.
fn can_finish(ring: [Point], lanes: [Int]) -> Bool {
  step = lanes.size
  if step == ring.size { return is_clear_at(ring, lanes, 0) }

  alongside = List.filled_by(ring.size, i => i).filter(i => ends(ring, i) == ends(ring, step))
  for lane in 0..alongside.size {
    if alongside.any(other => other < step and lanes[other] == lane) { continue }
    chosen = lanes + [lane]
    if (step == 0 or is_clear_at(ring, chosen, step)) and can_finish(ring, chosen) { return true }
  }

  false
}

fn ends(ring: [Point], step: Size) -> List<(Int, Int)> {
  [ring[step], ring[(step + 1) % ring.size]].map(p => (Int(p.x), Int(p.y))).sorted()
}

// Each visit to a point is a chord of a small circle around it. This one mustn't cut the others.
fn is_clear_at(ring: [Point], lanes: [Int], visit: Size) -> Bool {
  (a, b) = chord(ring, lanes, visit)
  for other in 1..lanes.size {
    if ring[other] != ring[visit] { continue }
    (c, d) = chord(ring, lanes, other)
    if a < c < b < d or c < a < d < b { return false }
  }

  true
}

fn chord(ring: [Point], lanes: [Int], visit: Size) -> ((Int, Int), (Int, Int)) {
  (before, after) = ((visit - 1).floor_mod(ring.size), (visit + 1) % ring.size)
  entry = place_on_circle(ring[visit], ring[before], lanes[before])
  exit = place_on_circle(ring[visit], ring[after], lanes[visit])
  if entry < exit { (entry, exit) } else { (exit, entry) }
}

// These go anticlockwise. Lanes are in the opposite order from a step's other end.
fn place_on_circle(centre: Point, toward: Point, lane: Int) -> (Int, Int) {
  way = ways.find((toward.x - centre.x, toward.y - centre.y)) else panic("it's one step away")
  (way, if way < 2 { lane } else { -lane })
}

test "wings that touch can be pulled apart, and a figure of eight can't" {
  wing = [(0, 0), (1, 0), (1, 1), (0, 1), (0, 0)]
  expect can_be_pulled_apart(ring_of(wing + [(-1, 0), (-1, -1), (0, -1)]))
  expect not can_be_pulled_apart(ring_of(wing + [(0, -1), (-1, -1), (-1, 0)]))
}
