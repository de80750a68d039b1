// The loose tail of the ribbon, as a chain of points that trails behind her and piles on the stage.
import ../rules/theater { floor }
import ../rules/vector { Vector, at }

const links = 28

pub type Streamer { pub readonly points: List<Vector>, speeds: List<Vector> }

pub fn Streamer.new(from: Vector, length: F64) -> Streamer {
  Streamer {
    points: List.filled_by(links + 1, i => from + at(0.0, length * F64(i) / F64(links))),
    speeds: List.filled(links + 1, Vector {}),
  }
}

// `clock` only sets the breeze.
pub fn Streamer.follow(edit self, from: Vector, length: F64, clock: F64, seconds: F64) {
  var moved = List.filled_by(links + 1, i => {
    breeze = 220.0 * (clock * 2.1 - F64(i) * 0.3).sin()
    @points[i] + (@speeds[i] + (at(breeze, 1300.0) - @speeds[i] * 3.0) * seconds) * seconds
  })

  tighten(edit moved, from, length / F64(links))
  for i, point in moved {
    landed = at(point.x, min(point.y, floor + F64(i % 3) * 3.0))
    @speeds[i] = (landed - @points[i]) / seconds
    @points[i] = landed
  }
}

// Neighbors share the strain for a few rounds, and then any stretch that's left is taken out.
fn tighten(edit points: List<Vector>, from: Vector, link: F64) {
  for _ in 0..30 {
    points[0] = from
    for i in 1..=links {
      excess = (points[i] - within(points[i], points[i - 1], link)) * 0.5
      points[i] -= excess
      points[i - 1] += excess
    }
  }

  points[0] = from
  for i in 1..=links { points[i] = within(points[i], points[i - 1], link) }
}

fn within(point: Vector, anchor: Vector, length: F64) -> Vector {
  distance = point.distance_to(anchor)
  if distance <= length { point } else { anchor + (point - anchor) * (length / distance) }
}

test "the tail never stretches, and comes to hang below her" (jumps: List<u8>) {
  var tail = Streamer(at(600.0, 300.0), 200.0)
  for x in jumps.map(x => F64(x) * 4.0) + List.filled(600, 600.0) {
    tail.follow(at(x, 300.0), 200.0, 0.0, 1.0 / 120.0)
    expect tail.points[links].distance_to(at(x, 300.0)) < 200.001
  }

  expect tail.points[links].y > 490.0
}
