// Every moment of one finished drop. A moment is a count of ticks since the release.
import ./drop { Drop, is_within_reach }

pub type Recording { pub readonly moments: List<Drop> }
  // It runs from the release until she's still or hits the stage, and leaves out no tick.
  claim @moments.size >= 2
  claim every i, drop in @moments {
    drop.ticks == i and drop.is_over() == (i == @moments.size - 1)
  }
  claim every i in 1..@moments.size { identical(@moments[i], a_tick_after(@moments[i - 1])) }
  claim every i in 1..@moments.size { has_all_in_reach(@moments[i]) }

spec fn has_all_in_reach(drop: Drop) -> Bool {
  every rose in drop.roses {
    rose.is_caught or not is_within_reach(rose.place, drop.place())
  }
}

spec fn a_tick_after(drop: Drop) -> Drop {
  var next = drop
  next.tick()
  next
}

spec fn is_a_stop(moments: [Drop], at: Int) -> Bool {
  at == 0
    or at == moments.size - 1
    or moments[at].ribbon.came_off.size > moments[at - 1].ribbon.came_off.size
}

// A fall has no chance in it, so it's recorded by letting her go again from where she waited.
pub fn Recording.new(start: Drop) -> Recording {
  require start.ticks == 0 and not start.is_over()
  claim identical(result.moments[0], start)

  var drop = start
  var moments: List<Drop> = [drop]
  while not drop.is_over() {
    invariant identical(drop, moments[moments.size - 1])
    invariant every i, seen in moments { seen.ticks == i }
    invariant every i in 0..moments.size - 1 { not moments[i].is_over() }

    drop.tick()
    prove has_all_in_reach(drop)
    moments.push(drop)
  }

  Recording { moments }
}

pub fn Recording.end(self) -> Size { @moments.size - 1 }
pub fn Recording.last(self) -> Drop { @moments[@end()] }

// The stops are the release, each moment at which a wrap comes off, and the end.
fn Recording.stops_at(self, moment: Size) -> Bool {
  moment == 0 or moment == @end() or @wraps_off(moment) != @wraps_off(moment - 1)
}

fn Recording.wraps_off(self, moment: Size) -> Size { @moments[moment].ribbon.came_off.size }

pub fn Recording.stop_after(self, moment: Size) -> Size? {
  require moment <= @end()
  claim (result is none) == (moment == @end())
  claim if result is some(stop) {
    moment < stop <= @end()
      and is_a_stop(@moments, stop)
      and every between in moment + 1..stop { not is_a_stop(@moments, between) }
  }

  for later in moment + 1..=@end() {
    if @stops_at(later) { return later }
  }

  none
}

pub fn Recording.stop_before(self, moment: Size) -> Size? {
  require moment <= @end()
  claim (result is none) == (moment == 0)
  claim if result is some(stop) {
    stop < moment
      and is_a_stop(@moments, stop)
      and every between in stop + 1..moment { not is_a_stop(@moments, between) }
  }

  for earlier in reverse 0..moment {
    if @stops_at(earlier) { return earlier }
  }

  none
}

// Whatever moment is shown, it's of the same winding, and she's credited with nothing from a later
// one: the wraps that are off and the roses that she has are still so at every moment after it.
pub proof fn never_runs_ahead(recording: Recording, moment: Size, later: Size) {
  require moment <= later <= recording.end()

  spec shown = recording.moments[moment]
  spec after = recording.moments[later]
  claim shown.ribbon.went_on == after.ribbon.went_on
  claim shown.ribbon.came_off.size <= after.ribbon.came_off.size
  claim shown.roses.size == after.roses.size
  claim every i, rose in shown.roses {
    identical(after.roses[i].place, rose.place) and (after.roses[i].is_caught or not rose.is_caught)
  }

  if moment < later { never_runs_ahead(recording, moment, later - 1) }
}
