import ./drop { Drop, Pull }
import ./encore { act_numbered }
import ./ribbon { Ribbon }
import ./vector { at }
import ./wrap { Wrap }

fn drop_of(wraps: [Wrap], pull: Pull, roses: [Vector]) -> Drop {
  Drop(Ribbon.wound_with(2200, wraps), pull, roses: roses)
}

test "roses are numbered downward and then rightward, and distances are rounded up" {
  // With no wraps and no pull she hangs at (600, 310) throughout, so every moment is a tie.
  roses = [at(600.0, 500.0), at(662.01, 310.0), at(662.0, 310.0), at(537.0, 310.0)]
  misses = misses_in(Recording(drop_of([], 0, roses)))
  expect misses.map(miss => (miss.number, miss.place.x, miss.moment, miss.centimeters))
    == [(1, 537.0, 1, 1), (3, 662.01, 1, 1), (4, 600.0, 1, 128)]
}

test "the release doesn't count as a moment, and the end does" {
  recording = Recording(drop_of(List.filled(5, Wrap.arms), 0, [at(600.0, 100.0), at(600.0, 999.0)]))
  expect misses_in(recording).map(miss => miss.moment) == [1, recording.end()]
}

// The model lets her go again, and keeps each rose's distances for itself.
test "in any act, each missed rose has the note that a plain search gives" (
  act: u8,
  wraps: List<Wrap>,
  pull: Pull,
) {
  roses = act_numbered(act % 12).roses
  start = drop_of(wraps, pull, roses)
  var expected = List<Miss>()
  for rose in roses {
    var drop = copy start
    var distances = List<(F64, Int)>()
    while not drop.is_over() {
      drop.tick()
      distances.push(((drop.place() - rose).length(), drop.ticks))
    }

    (least, moment) = distances.sorted()[0]
    if least <= 62.0 { continue }
    var centimeters = 1
    while 62.0 + F64(centimeters) < least { centimeters += 1 }
    ahead = roses.count(other => other.y < rose.y or (other.y == rose.y and other.x < rose.x))
    expected.push(Miss { number: ahead + 1, place: rose, moment, centimeters })
  }

  expect misses_in(Recording(start)) == expected.sorted_by(miss => miss.number)
}
