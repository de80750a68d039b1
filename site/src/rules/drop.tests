import ./vector { at }

fn drop_of(wraps: [Wrap], pull: Pull = 0, roses: [Vector] = []) -> Drop {
  Drop(Ribbon.wound_with(2200, wraps), pull, roses: roses)
}

fn run_until_off(edit drop: Drop, count: Int) {
  while drop.ribbon.came_off.size < count { drop.tick() }
}

test "the same ribbon comes off her arms in one quick turn, and off her waist in three hard ones" {
  var wide = drop_of([:arms]), narrow = drop_of([:waist, :waist, :waist])
  run_until_off(edit wide, 1)
  run_until_off(edit narrow, 3)
  expect wide.ribbon.above == narrow.ribbon.above
  expect wide.ticks * 3 < narrow.ticks * 2
  expect narrow.ticks / 3 < wide.ticks * 2 / 3
}

test "a hitch reverses both her swing and her spin" {
  var drop = drop_of([:knees, :hitch, :waist], pull: -40)
  run_until_off(edit drop, 1)
  expect drop.swing > 100.0 and drop.is_clockwise()
  run_until_off(edit drop, 2)
  expect drop.swing < -100.0 and not drop.is_clockwise()
  for _ in 0..10 { drop.tick() }
  expect drop.rotation() < 0.0
}

test "a slipknot holds her for seven tenths of a second, while she swings on" {
  var drop = drop_of([:waist, :knot], pull: 40)
  while drop.phase == :unrolling { drop.tick() }
  start = drop.place()
  for _ in 0..83 { drop.tick() }
  expect drop.ribbon.above == 2499 and drop.ribbon.came_off.is_empty()
  drop.tick()
  expect drop.ribbon.above == 2500 and drop.place().x < start.x - 100.0
  drop.tick()
  expect drop.ribbon.above > 2500
}

test "she catches the roses that she passes, and no others" {
  drop = drop_of([:arms, :arms], roses: [at(661.0, 400.0), at(663.0, 400.0), at(600.0, 700.0)])
  expect drop.played_out().roses.map(rose => rose.is_caught) == [true, false, false]
}

test "with too much ribbon she hits the stage, and the turn that she was in doesn't count" {
  drop = drop_of([:arms, :arms, :arms, :arms, :arms]).played_out()
  expect drop.phase == :fallen and drop.ribbon.came_off.size == 4
}

test "with nothing wound she only swings" {
  drop = drop_of([], pull: 70).played_out()
  expect drop.phase == :at_rest and drop.place() == at(600.0, 310.0)
}

test "every drop ends, stays in sight, and hits the stage only if too much was wound" (
  wraps: List<Wrap>,
  pull: Pull,
) {
  var drop = drop_of(wraps + wraps, pull: pull)
  is_too_long = 2200 + drop.ribbon.wound() >= 7850
  while not drop.is_over() {
    drop.tick()
    expect drop.ticks < 30 * ticks_a_second
    expect 129.0 < drop.place().x < 1071.0 and 90.0 < drop.place().y < 880.0
  }

  expect (drop.phase == :fallen) == is_too_long
}

test "the turns that she's seen to make are the turns that came off" (
  wraps: List<Wrap>,
  pull: Pull,
) {
  var drop = drop_of(wraps, pull: pull)
  var seen = 0
  while not drop.is_over() {
    before = drop.rotation().abs()
    drop.tick()
    if before > tau * 0.9 and drop.rotation() == 0.0 { seen += 1 }
  }

  expect seen == drop.ribbon.came_off.count(wrap => wrap.is_turn)
}

test "her place is where the ribbon ends, in centimeters, with a pull to the left on the left" {
  expect drop_of([], pull: -30).place().distance_to(at(490.0, 280.53)) < 0.01
  expect drop_of([], pull: 60).place().distance_to(at(790.53, 200.0)) < 0.01
}

test "a rose that only her last swing reaches is caught" {
  var drop = drop_of([], pull: 70, roses: [at(600.0, 360.0)])
  drop.tick()
  expect not drop.is_coming_down() and drop.roses_caught() == 0
  expect drop.played_out().roses_caught() == 1
}

// How far she moves round the rigging in the next tick, in centimeters toward the right.
fn tick_and_measure(edit drop: Drop) -> F64 {
  before = drop.angle
  drop.tick()
  (drop.angle - before) * centimeters(drop.ribbon.above)
}

test "in full swing she's turned back by every hitch, and by nothing else but a curtain" (
  wraps: List<Wrap>,
  pull: Pull,
) {
  var drop = drop_of(wraps + [:hitch, :knees], pull: pull)
  var last_shift = 0.0
  while drop.is_coming_down() {
    (was_clockwise, was_clear) = (drop.is_clockwise(), 140.0 < drop.place().x < 1060.0)
    shift = tick_and_measure(edit drop)
    if last_shift.abs() > 0.2 and was_clear and 140.0 < drop.place().x < 1060.0 {
      expect (shift * last_shift < 0.0) == (drop.is_clockwise() != was_clockwise)
    }

    last_shift = shift
  }
}

test "after any other wrap, she comes up to each turn's own pace" {
  for (wrap, millimeters_a_tick) in [(Wrap.arms, 14), (Wrap.knees, 10), (Wrap.waist, 7)] {
    var drop = drop_of([wrap, wrap, each(Wrap.arms, Wrap.knees, Wrap.waist, Wrap.hitch, Wrap.knot)])
    run_until_off(edit drop, 2)
    for _ in 0..20 { drop.tick() }
    before = drop.ribbon.above
    for _ in 0..10 { drop.tick() }
    expect drop.ribbon.above - before == 10 * millimeters_a_tick
  }
}

test "on a ribbon that only just reaches, she swings clear of the stage until she hangs straight" {
  var drop = Drop(Ribbon.wound_with(7450, [:waist]), 30)

  // Her swing has faded to nothing one tick before the settling ends.
  while drop.phase is not :settling(2) and not drop.is_over() { drop.tick() }
  expect drop.phase == :settling(2) and drop.ribbon.above == headroom
  drop.tick()
  expect drop.phase == :fallen
}

test "the chalk line is the way that she really goes, tick for tick" (
  wraps: List<Wrap>,
  pull: Pull,
) {
  var drop = drop_of(wraps, pull: pull, roses: [at(600.0, 400.0)])
  path = drop.path()
  for tick, step in path {
    expect step.place == drop.place() and step.wrap == drop.move()
    expect drop.is_coming_down() == (tick < path.size - 1)
    drop.tick()
  }
}
