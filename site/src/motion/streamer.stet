// The loose tail of the ribbon, as a chain of points that trails behind her and piles on the stage.
import ../rules/theater { floor }
import ../rules/vector { Vector, at }

const links = 28

pub type Streamer { beads: List<Vector>, speeds: List<Vector>, link: F64 }

pub fn Streamer.new(from: Vector, length: F64) -> Streamer {
  link = length / F64(links)
  Streamer {
    beads: List.filled_by(links + 1, i => at(from.x, min(from.y + link * F64(i), floor))),
    speeds: List.filled(links + 1, Vector {}),
    link,
  }
}

// `clock` only sets the breeze.
pub fn Streamer.follow(edit self, from: Vector, length: F64, clock: F64, seconds: F64) {
  @link = length / F64(links)
  var moved = List.filled_by(links + 1, i => {
    breeze = 220.0 * (clock * 2.1 - F64(i) * 0.3).sin()
    @beads[i] + (@speeds[i] + (at(breeze, 1300.0) - @speeds[i] * 3.0) * seconds) * seconds
  })

  for _ in 0..30 { share_strain(edit moved, from, @link) }
  for i, bead in moved {
    landed = at(bead.x, min(bead.y, floor + F64(i % 3) * 3.0))
    @speeds[i] = (landed - @beads[i]) / seconds
    @beads[i] = landed
  }
}

fn share_strain(edit beads: List<Vector>, from: Vector, link: F64) {
  for i in 1..=links {
    excess = (beads[i] - within(beads[i], beads[i - 1], link)) * 0.5
    beads[i] -= excess
    beads[i - 1] += excess
  }

  beads[0] = from
}

// The chain is always a little stretched. That's taken out only for painting, since feeding it back
// keeps the chain wriggling for ever.
pub fn Streamer.points(self) -> List<Vector> {
  var points = copy @beads
  for i in 1..=links { points[i] = within(points[i], points[i - 1], @link) }
  points
}

fn within(point: Vector, anchor: Vector, length: F64) -> Vector {
  distance = point.distance_to(anchor)
  if distance <= length { point } else { anchor + (point - anchor) * (length / distance) }
}

test "the tail never stretches, and comes to hang below her" (jumps: List<u8>) {
  var tail = Streamer(at(600.0, 300.0), 200.0)
  for x in jumps.map(x => F64(x) * 4.0) + List.filled(600, 600.0) {
    tail.follow(at(x, 300.0), 200.0, 0.0, 1.0 / 120.0)
    expect tail.points()[links].distance_to(at(x, 300.0)) < 200.001
  }

  expect tail.points()[links].y > 490.0
}
