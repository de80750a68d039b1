import math { tau }
import ../rules/drop { tick_seconds }
import ../rules/ribbon { Ribbon }
import ../rules/wrap { Wrap }

// How many turns the painted figure makes in a whole drop, counting clockwise.
fn turns_seen(wraps: [Wrap]) -> F64 {
  var drop = Drop(Ribbon.wound_with(2200, wraps), -40)
  var acrobat = Acrobat(drop)
  while not drop.is_over() {
    drop.tick()
    acrobat.follow(drop, tick_seconds)
  }

  acrobat.puppet.rotation / tau
}

test "the figure turns once for each wrap, and turns back after a hitch" {
  expect turns_seen([:arms, :knot, :waist, :knees]).is_near(3.0, 0.01)
  expect turns_seen([:waist, :waist, :waist, :hitch, :arms]).is_near(-2.0, 0.01)
}
