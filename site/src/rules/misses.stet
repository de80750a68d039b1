// The roses that she missed in a finished drop, and how near she came to each.
import ./drop { Rose, reach }
import ./recording { Recording, never_runs_ahead }
import ./vector { Vector }

// `moment` is when she was nearest, and `centimeters` is how much nearer she had to come.
pub data Miss { key number: Size, place: Vector, moment: Size, centimeters: Int }

// From the highest to the lowest, with ties going left to right. The first is rose 1.
pub fn in_order(roses: [Rose]) -> List<Rose> {
  claim is_permutation(result, roses)
  claim if roses.all(rose => not rose.place.x.is_nan() and not rose.place.y.is_nan()) {
    every i in 1..result.size {
      (upper, lower) = (result[i - 1].place, result[i].place)
      upper.y < lower.y or (upper.y == lower.y and upper.x <= lower.x)
    }
  }

  roses.sorted_by(rose => (rose.place.y, rose.place.x))
}

spec fn gap(recording: Recording, moment: Int, rose: Vector) -> F64 {
  waist = recording.moments[moment].place()
  (across, down) = (waist.x - rose.x, waist.y - rose.y)
  (across * across + down * down).sqrt()
}

// From the release until then, no moment was nearer, and no earlier one was as near.
spec fn is_nearest(recording: Recording, moment: Int, rose: Vector, until: Int) -> Bool {
  1 <= moment <= until <= recording.end()
    and every other in 1..=until {
      not (gap(recording, other, rose) < gap(recording, moment, rose))
    }
    and every earlier in 1..moment {
      not (gap(recording, earlier, rose) <= gap(recording, moment, rose))
    }
}

pub fn misses_in(recording: Recording) -> List<Miss> {
  spec roses = in_order(recording.last().roses)

  // A rose has a note just when she missed it, and the notes are in the roses' order.
  claim every i, rose in roses {
    result.any(miss => miss.number == i + 1) == not rose.is_caught
  }

  claim every i in 1..result.size { result[i - 1].number < result[i].number }

  // Each is about its own rose, leads to her nearest moment, and rounds the distance up.
  claim every miss in result {
    1 <= miss.number <= roses.size
      and identical(miss.place, roses[miss.number - 1].place)
      and is_nearest(recording, miss.moment, miss.place, recording.end())
      and (gap(recording, miss.moment, miss.place) - 62.0).ceil().to_int() == miss.centimeters
  }

  // She's never said to have missed a rose by nothing, or one that was ever within her reach.
  claim every miss in result { miss.centimeters >= 1 }

  var misses = List<Miss>()
  for i, rose in in_order(recording.last().roses) {
    invariant every miss in misses {
      1 <= miss.number <= i and not roses[miss.number - 1].is_caught
    }

    if rose.is_caught { continue }
    moment = nearest_moment(recording, rose.place)
    proof was_out_of_reach(recording, moment, rose)
    centimeters = beyond_reach(distance_at(recording, moment, rose.place))
    misses.push(Miss { number: i + 1, place: rose.place, moment, centimeters })
  }

  misses
}

fn beyond_reach(distance: F64) -> Int {
  claim (distance - 62.0).ceil().to_int() == result
  claim distance <= 62.0 or result >= 1

  (distance - reach).ceil().to_int() else panic("she and the roses are on the stage")
}

proof fn was_out_of_reach(recording: Recording, moment: Size, rose: Rose) {
  require 1 <= moment <= recording.end()
  require not rose.is_caught and any other in recording.last().roses { identical(other, rose) }
  claim not (gap(recording, moment, rose.place) <= 62.0)

  never_runs_ahead(recording, moment, recording.end())
}

fn nearest_moment(recording: Recording, rose: Vector) -> Size {
  claim is_nearest(recording, result, rose, recording.end())

  var nearest: Size = 1
  for moment in 2..=recording.end() {
    invariant is_nearest(recording, nearest, rose, moment - 1)

    if distance_at(recording, moment, rose) < distance_at(recording, nearest, rose) {
      nearest = moment
    }
  }

  nearest
}

fn distance_at(recording: Recording, moment: Size, rose: Vector) -> F64 {
  rose.distance_to(recording.moments[moment].place())
}
