// The state of the show: the act, how she's wound and pulled, and the drop that's under way.
import storage
import ./frame_clock { FrameClock }
import ./music_box
import ./rules/acts { Act }
import ./rules/drop { Drop, Pull, tick_seconds, widest_pull }
import ./rules/encore { act_numbered }
import ./rules/misses { misses_in }
import ./rules/progress { Progress }
import ./rules/promptbook { Promptbook }
import ./rules/recording { Recording }
import ./rules/rehearsal { Rehearsal }
import ./rules/tune
import ./rules/verdict { Stars, judge, landing_of }
import ./rules/wrap { Wrap }
import ./watching

live saved = storage.slot("progress", Progress {})
pub live progress = @saved.value

pub var act_number: Size = @saved.value.first_unwon()
pub live act = act_numbered(@act_number)

// Each act keeps its own winding, from the first time that it's changed.
live promptbook = storage.slot("promptbook", Promptbook {}, on.outside_change: follow_other_tab())

live page =
  @promptbook.value.page_for(@act_number, @act.answer.perch) else opening(@act_number, @act)

// The open act as it was before "Unwind all".
var before_unwinding: Rehearsal? = none
pub live can_undo = @before_unwinding is some(before) and @page.can_undo_clear(before)

// Where a drag is holding her. It changes nothing until she's let go, so it can be called off.
var held_at: Pull? = none
pub live rehearsal = @page.pulled_to(@held_at else @page.pull)

// This is none until she's let go, and stays after she has stopped.
var performance: Drop? = none
live replayed = watching.replay.map(replay => replay.drop())
live shown = if @held_at is none { @replayed else @performance } else { none }

// The last drop that she finished in the open act.
var last_try: Recording? = none
pub live last_path = if @last_try is some(recording) { recording.moments[0].path() } else { [] }
pub live misses = if @last_try is some(recording) { misses_in(recording) } else { [] }

live waiting = @rehearsal.drop(@act.roses)
pub live drop = @shown else @waiting
pub live is_waiting = @shown is none
pub live is_falling = @shown is some(falling) and not falling.is_over()
pub live path = @waiting.path()
pub live landing = landing_of(@waiting.ribbon)
pub live verdict = judge(@drop, @act.request)
pub live review = if watching.is_open { none } else { @verdict }

// The drop that's shown is always the one that's in the list, among the roses of the open act.
tested claim @drop.ribbon.went_on == @rehearsal.cues.map(cue => cue.wrap)
tested claim @drop.pull == @rehearsal.pull and @drop.ribbon.perch == @act.answer.perch
tested claim @drop.roses.map(rose => rose.place) == @act.roses

// A finished drop ends just as its recording does, and no other is ever replayed.
tested claim if @performance is some(finished) and finished.is_over() {
  @last_try is some(recording) and recording.last() == finished
} else {
  not watching.is_open
}

// The first act is partly wound, so that a newcomer's first drag is rewarded with a tumble.
fn opening(number: Int, chosen: Act) -> Rehearsal {
  var fresh = Rehearsal(chosen.answer.perch)
  if number == 0 {
    for wrap in [Wrap.waist, Wrap.arms, Wrap.arms] { fresh.wind(wrap) }
  }

  fresh
}

pub fn open_act(number: Size) {
  if number == @act_number { return }
  hoist()
  @before_unwinding = none
  @last_try = none
  @act_number = number
}

pub fn open_next_act() { open_act(@progress.act_after(@act_number)) }

// Any change brings her back up first, so nothing is ever wound in mid-air. It's made to the newest
// that any tab has saved, and returns that as it was.
fn rearrange(change: pure fn(edit Rehearsal)) -> ignorable Rehearsal {
  hoist()
  (number, fresh) = (@act_number, opening(@act_number, @act))
  @promptbook.change(it => {
    before = it.page_for(number, fresh.perch) else fresh
    var changed = copy before
    change(edit changed)
    it.write(number, changed)
    before
  })
}

// A change that's made to this act in another tab brings her back up too, and may end the undo.
fn follow_other_tab() {
  if not @can_undo { @before_unwinding = none }
  begun = @performance else return
  if begun.ribbon.went_on != @page.ribbon().went_on or begun.pull != @page.pull { hoist() }
}

pub fn wind(wrap: Wrap) {
  if not @rehearsal.has_room_for(wrap) { return }
  music_box.play(tune.of_wrap(wrap, @rehearsal.cues.size))
  rearrange(it => it.wind(wrap))
}

pub fn remove(id: Int) { rearrange(it => it.remove(id)) }
pub fn move(id: Int, depth: Size) { rearrange(it => it.move(id, depth)) }

pub fn unwind_all() {
  before = rearrange(it => it.clear())
  if not before.cues.is_empty() { @before_unwinding = before }
}

pub fn undo() {
  before = @before_unwinding.take() else return
  rearrange(it => it.undo_clear(before))
}

fn within_range(degrees: Int) -> Pull { degrees.clamp(-widest_pull, widest_pull) }

pub fn pull_to(degrees: Int) {
  put_back()
  rearrange(it => it.pull = within_range(degrees))
}

pub fn hold_at(degrees: Int) { @held_at = within_range(degrees) }
pub fn put_back() { @held_at = none }

pub fn hoist() {
  watching.close()
  @performance = none
}

pub fn let_go() {
  if not @is_waiting { return }
  pull_to(@rehearsal.pull)
  rearrange(it => it.count_drop())
  @performance = @waiting
}

pub fn let_go_or_hoist() {
  if @is_waiting { let_go() } else { hoist() }
}

pub fn replay_or_review() {
  claim Storage.set never called and music_box.play never called

  if watching.is_open {
    watching.back_to_review()
  } else if @review is not none and @last_try is some(recording) {
    watching.open(recording)
  }
}

task fall {
  run while @is_falling and not watching.is_open

  var clock = await FrameClock.start()
  var unspent = 0.0
  loop {
    unspent += await clock.next_frame()
    before = copy @drop
    while unspent >= tick_seconds {
      unspent -= tick_seconds
      if edit @performance is some(falling) { falling.tick() }
    }

    music_box.play(tune.between(before, @drop))
    if @verdict is some(verdict) {
      @last_try = Recording(@waiting)
      take_a_bow(verdict.stars())
    }
  }
}

fn take_a_bow(stars: Stars) {
  music_box.play(tune.fanfare(stars))
  number = @act_number
  if stars > 0 { @saved.change(it => it.record(number, stars)) }
}
