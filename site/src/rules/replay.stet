// Watching a recording. What's shown depends only on the moment, however that was reached.
import ./drop { Drop, tick_seconds }
import ./recording { Recording }

const slow_speed = 0.25

pub type Replay {
  pub readonly recording: Recording,
  pub readonly moment: Size = 0,
  pub readonly is_playing: Bool = true,
  pub is_slow: Bool = false,
  // The part of a tick that has been played, in seconds.
  unspent: F64 = 0.0,
}
  // It never runs past the end, and is paused there.
  claim @moment <= @recording.end()
  claim if @is_playing { @moment < @recording.end() }

// Nothing that's done to a replay changes its recording, or its speed unasked.
spec fn is_the_same_film(before: Replay, after: Replay) -> Bool {
  identical(after.recording, before.recording) and after.is_slow == before.is_slow
}

pub fn Replay.new(take recording: Recording) -> Replay {
  claim identical(result.recording, old recording)
  claim result.moment == 0 and result.is_playing and not result.is_slow

  Replay { recording }
}

pub fn Replay.drop(self) -> Drop {
  claim identical(result, @recording.moments[@moment]) and result.ticks == @moment

  @recording.moments[@moment]
}

pub fn Replay.play(edit self) {
  claim is_the_same_film(old self, self) and @is_playing
  claim @moment == if old @drop().is_over() { 0 } else { old @moment }

  if @moment == @recording.end() { @pause_at(0) }
  @is_playing = true
}

pub fn Replay.pause(edit self) {
  claim is_the_same_film(old self, self) and not @is_playing and @moment == old @moment

  @is_playing = false
}

pub fn Replay.pause_at(edit self, moment: Size) {
  require moment <= @recording.end()
  claim is_the_same_film(old self, self) and not @is_playing and @moment == moment

  (@moment, @is_playing, @unspent) = (moment, false, 0.0)
}

pub fn Replay.next_wrap(edit self) {
  claim is_the_same_film(old self, self) and not @is_playing
  claim @moment == (@recording.stop_after(old @moment) else old @moment)

  @pause_at(@recording.stop_after(@moment) else @moment)
}

pub fn Replay.previous_wrap(edit self) {
  claim is_the_same_film(old self, self) and not @is_playing
  claim @moment == (@recording.stop_before(old @moment) else old @moment)

  @pause_at(@recording.stop_before(@moment) else @moment)
}

// Lets this many of the watcher's seconds pass.
pub fn Replay.run_for(edit self, seconds: F64) {
  claim is_the_same_film(old self, self) and @moment >= old @moment
  claim if old @is_playing { @is_playing != @drop().is_over() } else { identical(self, old self) }

  if not @is_playing { return }
  @unspent += if @is_slow { seconds * slow_speed } else { seconds }
  while @is_playing and @unspent >= tick_seconds {
    @unspent -= tick_seconds
    @moment += 1
    @is_playing = @moment < @recording.end()
  }
}
