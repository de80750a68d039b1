// The replay that's being watched, and every way into it and out of it. It doesn't import the game
// in show.stet, so it can change none of that.
import ./music_box
import ./rules/recording { Recording }
import ./rules/replay { Replay }
import ./rules/tune

pub var replay: Replay? = none
pub live is_open = @replay is not none
pub live is_playing = @replay is some(watched) and watched.is_playing

// How often the moment has jumped. The painters cut to it then, where they'd otherwise glide.
pub var cuts = 0

// `reviewed` is the drop whose card is showing. With no card, there's nothing to replay.
pub fn open(reviewed: Recording?) {
  claim Storage.set never called and music_box.play never called

  recording = reviewed else return
  @replay = Replay(recording)
  @cuts += 1
}

pub fn back_to_review() {
  claim Storage.set never called and music_box.play never called

  @replay = none
  @cuts += 1
  Window.focus("replay")
}

pub fn open_or_go_back(reviewed: Recording?) {
  claim Storage.set never called and music_box.play never called

  if @is_open { back_to_review() } else { open(reviewed) }
}

// This is for when she's hoisted. There's no card to go back to, and no cut, since she glides up.
pub fn abandon() { @replay = none }

pub fn steer(control: pure fn(edit Replay)) {
  claim Storage.set never called and music_box.play never called

  if edit @replay is some(watched) {
    before = copy watched.moment
    control(edit watched)
    if watched.moment != before { @cuts += 1 }
  }
}

pub fn run_for(seconds: F64) {
  claim Storage.set never called and tune.fanfare never called

  if edit @replay is some(watched) {
    before = watched.drop()
    watched.run_for(seconds)
    music_box.play(tune.between(before, watched.drop()))
  }
}
