// The replay that's being watched. It reads the game in show.stet, and changes none of it.
import ./frame_clock { FrameClock }
import ./music_box
import ./rules/recording { Recording }
import ./rules/replay { Replay }
import ./rules/tune
import ./show

pub var replay: Replay? = none
pub live is_open = @replay is not none

// How often the moment has jumped. The painters cut to it then, where they'd otherwise glide.
pub var cuts = 0

pub fn open(recording: Recording) {
  claim Storage.set never called and music_box.play never called

  @replay = Replay(recording)
  @cuts += 1
}

pub fn close() { @replay = none }

pub fn back_to_review() {
  claim Storage.set never called and music_box.play never called

  close()
  @cuts += 1
  Window.focus("replay")
}

pub fn steer(control: pure fn(edit Replay)) {
  claim Storage.set never called and music_box.play never called

  if edit @replay is some(watched) {
    before = copy watched.moment
    control(edit watched)
    if watched.moment != before { @cuts += 1 }
  }
}

// It waits while a drag is holding her.
task play {
  run while @replay is some(watched) and watched.is_playing and not show.is_waiting

  var clock = await FrameClock.start()
  loop { run_for(await clock.next_frame()) }
}

fn run_for(seconds: F64) {
  claim Storage.set never called and tune.fanfare never called

  if edit @replay is some(watched) {
    before = watched.drop()
    watched.run_for(seconds)
    music_box.play(tune.between(before, watched.drop()))
  }
}
