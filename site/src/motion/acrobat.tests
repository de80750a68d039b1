import math { tau }
import ../rules/drop { tick_seconds }
import ../rules/ribbon { Ribbon }
import ../rules/wrap { Wrap }

// How many turns the painted figure makes in a whole drop, counting clockwise.
fn turns_seen(wraps: [Wrap]) -> F64 {
  var drop = Drop(Ribbon.wound_with(2200, wraps), -40)
  var acrobat = Acrobat(drop)
  while not drop.is_over() {
    drop.tick()
    acrobat.follow(drop, tick_seconds)
  }

  acrobat.puppet.rotation / tau
}

test "the figure turns once for each wrap, and turns back after a hitch" {
  expect turns_seen([:arms, :knot, :waist, :knees]).is_near(3.0, 0.01)
  expect turns_seen([:waist, :waist, :waist, :hitch, :arms]).is_near(-2.0, 0.01)
}

test "a cut puts her just where she'd settle if the drop were held at that moment" {
  var drop = Drop(Ribbon.wound_with(2200, [:arms, :arms, :arms, :arms, :hitch, :knees]), -40)
  var glided = Acrobat(drop), cut = Acrobat(drop.played_out())
  for _ in 0..each(0, 40, 200, 1000) { drop.tick() }
  for _ in 0..10 { glided.follow(drop, 0.25) }
  cut.cut_to(drop)
  expect cut.waist().distance_to(glided.waist()) < 0.01
  expect (cut.puppet.rotation - glided.puppet.rotation).cos() > 0.9999
}
