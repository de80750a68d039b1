// The loose tail of the ribbon, as a chain of points that trails behind her and piles on the stage.
import ../rules/theater { floor }
import ../rules/vector { Vector, at }

const links = 36

pub type Streamer { pub readonly points: List<Vector>, speeds: List<Vector> }

pub fn Streamer.new(from: Vector, length: F64) -> Streamer {
  Streamer {
    points: List.filled_by(links + 1, i => from + at(0.0, length * F64(i) / F64(links))),
    speeds: List.filled(links + 1, Vector {}),
  }
}

// `clock` only sets the breeze.
pub fn Streamer.follow(edit self, from: Vector, length: F64, clock: F64, seconds: F64) {
  @points[0] = from
  for i in 1..=links {
    breeze = 190.0 * (clock * 2.1 - F64(i) * 0.3).sin()
    @speeds[i] += (at(breeze, 1100.0) - @speeds[i] * 3.2) * seconds
    drifted = @points[i] + @speeds[i] * seconds
    held = within(drifted, @points[i - 1], length / F64(links))
    landed = at(held.x, min(held.y, floor + F64(i % 3) * 3.0))
    @speeds[i] = (landed - @points[i]) / seconds

    // The link above feels the tug. Without this, the chain would whip about for ever.
    @speeds[i - 1] += (drifted - held) * (0.9 / seconds)
    @points[i] = landed
  }
}

fn within(point: Vector, anchor: Vector, length: F64) -> Vector {
  distance = point.distance_to(anchor)
  if distance <= length { point } else { anchor + (point - anchor) * (length / distance) }
}

test "the tail never stretches, and comes to hang below her" (jumps: List<u8>) {
  var tail = Streamer(at(600.0, 300.0), 200.0)
  for x in jumps.map(x => F64(x) * 4.0) + List.filled(600, 600.0) {
    tail.follow(at(x, 300.0), 200.0, 0.0, 1.0 / 120.0)
    expect tail.points[links].distance_to(at(x, 300.0)) < 200.001
  }

  expect tail.points[links].y > 490.0
}
