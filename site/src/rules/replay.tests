import ./drop { Pull }
import ./ribbon { Ribbon }
import ./vector { at }
import ./wrap { Wrap }

fn waiting(wraps: [Wrap], pull: Pull) -> Drop {
  Drop(Ribbon.wound_with(2200, wraps), pull, roses: [at(600.0, 400.0), at(817.0, 486.0)])
}

test "it plays at full or quarter speed, pauses at the end, and starts over from there" {
  var replay = Replay(Recording(waiting([:arms, :arms], -50)))
  replay.run_for(1.004)
  expect replay.moment == 120
  replay.is_slow = true
  replay.run_for(2.0)
  expect replay.moment == 180 and replay.is_playing
  replay.run_for(60.0)
  expect replay.drop().phase == :at_rest and not replay.is_playing
  replay.play()
  expect replay.moment == 0 and replay.is_playing and replay.is_slow
}

test "a wrap that comes off just as she hits the stage makes one stop" {
  var replay = Replay(Recording(Drop(Ribbon.wound_with(7450, [:waist]), 0)))
  replay.next_wrap()
  expect replay.drop().phase == :fallen and replay.drop().ribbon.came_off == [Wrap.waist]
  replay.previous_wrap()
  expect replay.moment == 0
}

type Control = play | pause | slow | next_wrap | previous_wrap | slide(percent: u8) | wait(u8)

// The model shares nothing with Replay or Recording, and lets her go afresh to see each moment.
fn after(start: Drop, ticks: Int) -> Drop {
  var drop = start
  for _ in 0..ticks { drop.tick() }
  drop
}

fn stops_of(start: Drop) -> List<Int> {
  var drop = start
  var stops: List<Int> = [0]
  while not drop.is_over() {
    wraps_on = drop.ribbon.still_on().size
    drop.tick()
    if drop.ribbon.still_on().size < wraps_on or drop.is_over() { stops.push(drop.ticks) }
  }

  stops
}

test "however a moment is reached, it shows what the drop showed then" (
  wraps: List<Wrap>,
  pull: Pull,
  controls: List<Control>,
) {
  start = waiting(wraps, pull)
  stops = stops_of(start)
  end = start.played_out().ticks
  var replay = Replay(Recording(start))
  var moment = 0, is_playing = true, is_slow = false
  for control in controls {
    match control {
      :play => {
        replay.play()
        (moment, is_playing) = (if moment == end { 0 } else { moment }, true)
      }
      :pause => {
        replay.pause()
        is_playing = false
      }
      :slow => {
        replay.is_slow = not replay.is_slow
        is_slow = not is_slow
      }
      :next_wrap => {
        replay.next_wrap()
        (moment, is_playing) = (stops.first_where(stop => stop > moment) else moment, false)
      }
      :previous_wrap => {
        replay.previous_wrap()
        (moment, is_playing) = (stops.last_where(stop => stop < moment) else moment, false)
      }
      :slide(percent) => {
        (moment, is_playing) = (end * min(Int(percent), 100) / 100, false)
        replay.pause_at(moment)
      }
      :wait(thirtieths) => {
        // A little extra keeps a rounding error from costing a tick.
        replay.run_for(F64(thirtieths) / 30.0 + 1e-9)
        if is_playing {
          moment = min(moment + Int(thirtieths) * (if is_slow { 1 } else { 4 }), end)
        }

        is_playing = is_playing and moment < end
      }
    }

    expect replay.drop() == after(start, moment) and replay.is_playing == is_playing
  }
}
