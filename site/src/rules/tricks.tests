import ./drop { Pull }

// A ribbon wound so that she would perform `moves` in order, after she has fallen this far.
fn fallen(moves: [Wrap], millimeters: Int = 9000) -> Ribbon {
  var ribbon = Ribbon.wound_with(1000, moves.reversed())
  for _ in 0..millimeters { _ = ribbon.let_out(1) }
  ribbon
}

fn titles(ribbon: Ribbon) -> List<Text> { completed(ribbon).map(trick => trick.title()) }

test "a turn isn't named until its last millimeter is off" {
  expect latest_call(fallen([:arms, :arms], millimeters: 1199)) is none
  expect latest_call(fallen([:arms, :arms], millimeters: 1200)) == "Cartwheel!"
  expect latest_call(fallen([:arms, :arms], millimeters: 2399)) == "Cartwheel!"
  expect latest_call(fallen([:arms, :arms], millimeters: 2400)) == "Double cartwheel!"
}

test "turns are backward after one hitch, and forward again after the next" {
  ribbon =
    fallen([:knees, :hitch, :knees, :knees, :knot, :arms, :hitch, :waist, :hitch, :hitch, :arms])
  expect titles(ribbon) == [
    "Somersault", "Reversal", "Double back somersault", "Pause", "Back cartwheel", "Reversal",
    "Twirl", "Double reversal", "Cartwheel",
  ]
}

test "long runs are counted" {
  calls = [3, 4, 5, 6, 17].flat_map(count => titles(fallen(List.filled(count, Wrap.waist))))
  expect calls
    == ["Triple twirl", "Quadruple twirl", "Quintuple twirl", "6-fold twirl", "17-fold twirl"]
}

test "a showpiece goes by the order that she performs it in, and has to be finished" {
  moves: List<Wrap> = [:knot, :arms, :knees, :waist, :waist]
  expect showpieces(fallen(moves, millimeters: 2599)).is_empty()
  expect latest_call(fallen(moves, millimeters: 2600)) == "Twirl! The Funnel!"
  expect latest_call(fallen(moves)) == "Double twirl!"
  expect showpieces(fallen(moves)) == [Showpiece.funnel]
  expect showpieces(fallen(moves.reversed())) == [Showpiece.blossom]
}

test "a showpiece that's interrupted doesn't count" {
  expect showpieces(fallen([:arms, :arms, :knot, :arms])).is_empty()
}

test "he calls a turn back in mid-fall, and names the showpiece that it finishes" {
  moves: List<Wrap> = [:arms, :hitch, :arms, :arms, :knot, :hitch, :knees]
  calls = [1400, 2599, 2600, 3800, 4100, 4300, 5000].filter_map(
    millimeters => latest_call(fallen(moves, millimeters: millimeters))
  )
  expect calls == [
    "Reversal!", "Reversal!", "Back cartwheel! The Boomerang!", "Double back cartwheel!", "Pause!",
    "Reversal!", "Somersault!",
  ]
}

// She starts near the stage, so that a crash cuts many of the pauses short.
test "he names as many pauses as she has held in full, and never one before it's over" (
  wraps: List<Wrap>,
  pull: Pull,
) {
  var drop = Drop(Ribbon.wound_with(7000, wraps + [:knot, :knees]), pull)
  var ticks_held = 0
  while not drop.is_over() {
    if drop.phase is :paused(_) { ticks_held += 1 }
    drop.tick()
    pauses = completed(drop.ribbon).filter(trick => trick.wrap == :knot).sum(trick => trick.count)
    expect pauses == ticks_held / 84
  }
}

fn best_title(moves: [Wrap], millimeters: Int = 9000) -> Text? {
  best(fallen(moves, millimeters: millimeters)).map(trick => trick.title())
}

test "the best trick has the most wraps, and the later of two wins a tie" {
  expect best_title([:waist, :waist, :waist, :arms, :arms]) == "Triple twirl"
  expect best_title([:arms, :arms, :knees, :knees]) == "Double somersault"
  expect best_title([:knees, :knees, :hitch, :knees, :knees]) == "Double back somersault"
}

test "single turns, hitches and slipknots make no best trick, and each ends a run" {
  expect best_title([]) is none
  expect best_title([:arms, :knot, :arms, :hitch, :arms, :knees, :arms]) is none
  expect best_title([:hitch, :hitch, :knot, :knot]) is none
  expect best_title([:waist, :waist, :hitch, :hitch, :hitch, :knot, :knot]) == "Double twirl"
}

test "the best trick counts no turn that's still on her" {
  moves: List<Wrap> = [:knees, :knees, :waist, :waist, :waist]
  expect best_title(moves, millimeters: 1399) is none
  expect best_title(moves, millimeters: 2199) == "Double somersault"
  expect best_title(moves, millimeters: 2599) == "Double twirl"
  expect best_title(moves, millimeters: 2600) == "Triple twirl"
}

// Looks for each length of run in turn, from the bottom of the list upward.
fn best_by_search(list: [Wrap]) -> Trick? {
  for count in reverse 2..=list.size {
    for top in reverse 0..=list.size - count {
      wrap = list[top]
      if wrap is :hitch | :knot or list[top..top + count].any(other => other != wrap) { continue }
      return Trick { wrap, count, is_backward: list[..top].count(it => it == :hitch) % 2 == 1 }
    }
  }

  none
}

test "the best trick is the list's longest run, down to where a crash stopped her" (
  runs: List<(Wrap, u8)>,
  pull: Pull,
) {
  wraps = runs.flat_map(((wrap, count)) => List.filled(count % 4 + 1, wrap))
  end = Drop(Ribbon.wound_with(2000, wraps), pull).played_out()
  list = end.ribbon.went_on.reversed()
  finished = if end.phase == :fallen { end.ribbon.came_off.size } else { list.size }
  expect best(end.ribbon) == best_by_search(list[..finished])
}
