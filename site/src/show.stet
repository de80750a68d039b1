// The state of the show: the act, how she's wound and pulled, and the drop that's under way.
import storage
import ./frame_clock { FrameClock }
import ./music_box
import ./rules/acts { Act }
import ./rules/drop { Drop, Pull, tick_seconds, widest_pull }
import ./rules/encore { act_numbered }
import ./rules/misses { misses_in }
import ./rules/progress { Progress }
import ./rules/promptbook { Promptbook }
import ./rules/recording { Recording }
import ./rules/rehearsal { Rehearsal }
import ./rules/tune
import ./rules/verdict { Stars, judge, landing_of }
import ./rules/wrap { Wrap }
import ./watching

live saved_progress = storage.slot("progress", Progress {})
pub live progress = @saved_progress.value

pub var act_number: Size = @saved_progress.value.first_unwon()
pub live act = act_numbered(@act_number)

// Each act keeps its own winding, from the first time that it's changed.
live promptbook = storage.slot("promptbook", Promptbook {}, on.outside_change: follow_other_tab())

live saved_rehearsal =
  @promptbook.value.page_for(@act_number, @act.answer.perch) else opening(@act_number, @act)

// Where a drag is holding her. It changes nothing until she's let go, so it can be called off.
var held_at: Pull? = none

// This is the rehearsal to show. It's the saved one, with the pull of any drag that's holding her.
pub live rehearsal = @saved_rehearsal.pulled_to(@held_at else @saved_rehearsal.pull)

// The open act as it was before "Unwind all".
var before_unwinding: Rehearsal? = none
pub live can_undo = @before_unwinding is some(before) and @saved_rehearsal.can_undo_clear(before)

// The drop that she'd make if she were let go now, and what's forecast for it.
live planned_drop = @rehearsal.drop(@act.roses)
pub live path = @planned_drop.path()
pub live landing = landing_of(@planned_drop.ribbon)

// The drop that she's making or has made, from when she's let go until she's hoisted.
var released_drop: Drop? = none

// A drag has her waiting too. Any drop or replay that it interrupted is kept, out of sight.
pub live is_waiting = @released_drop is none or @held_at is not none

// This is the drop to show. In a replay it's the released one at an earlier moment.
pub live drop = match @released_drop {
  some(released) if not @is_waiting => watching.replay?.drop() else released
  else => @planned_drop
}

pub live is_falling = not @is_waiting and not @drop.is_over()
pub live verdict = judge(@drop, @act.showpiece)
pub live review = if watching.is_open { none } else { @verdict }

// The last drop that she finished in the open act.
var last_try: Recording? = none
pub live last_path = if @last_try is some(recording) { recording.moments[0].path() } else { [] }
pub live misses = if @last_try is some(recording) { misses_in(recording) } else { [] }

// It can be replayed only while its card is showing.
pub live reviewed_try = if @review is none { none } else { @last_try }

// The drop that's shown is always the one that's in the list, among the roses of the open act.
tested claim @drop.ribbon.went_on == @rehearsal.cues.map(cue => cue.wrap)
tested claim @drop.pull == @rehearsal.pull and @drop.ribbon.perch == @act.answer.perch
tested claim @drop.roses.map(rose => rose.place) == @act.roses

// A finished drop ends just as its recording does, and no other is ever replayed.
tested claim if @released_drop is some(finished) and finished.is_over() {
  @last_try is some(recording) and recording.last() == finished
} else {
  not watching.is_open
}

// The first act is partly wound, so that a newcomer's first drag is rewarded with a tumble.
fn opening(number: Int, chosen: Act) -> Rehearsal {
  var fresh = Rehearsal(chosen.answer.perch)
  if number == 0 {
    for wrap in [Wrap.waist, Wrap.arms, Wrap.arms] { fresh.wind(wrap) }
  }

  fresh
}

pub fn open_act(number: Size) {
  if number == @act_number { return }
  hoist()
  @before_unwinding = none
  @last_try = none
  @act_number = number
}

pub fn open_next_act() { open_act(@progress.act_after(@act_number)) }

// Any change brings her back up first, so nothing is ever wound in mid-air. It's made to the newest
// that any tab has saved, and returns that as it was.
fn rearrange(change: pure fn(edit Rehearsal)) -> ignorable Rehearsal {
  hoist()
  (number, fresh) = (@act_number, opening(@act_number, @act))
  @promptbook.change(it => {
    before = it.page_for(number, fresh.perch) else fresh
    var changed = copy before
    change(edit changed)
    it.write(number, changed)
    before
  })
}

// A change that's made to this act in another tab brings her back up too, and may end the undo.
fn follow_other_tab() {
  if not @can_undo { @before_unwinding = none }
  released = @released_drop else return
  is_rewound = released.ribbon.went_on != @saved_rehearsal.ribbon().went_on
  if is_rewound or released.pull != @saved_rehearsal.pull { hoist() }
}

pub fn wind(wrap: Wrap) {
  if not @rehearsal.has_room_for(wrap) { return }
  music_box.play(tune.of_wrap(wrap, @rehearsal.cues.size))
  rearrange(it => it.wind(wrap))
}

pub fn remove(id: Int) { rearrange(it => it.remove(id)) }
pub fn move(id: Int, depth: Size) { rearrange(it => it.move(id, depth)) }

pub fn unwind_all() {
  before = rearrange(it => it.clear())
  if not before.cues.is_empty() { @before_unwinding = before }
}

pub fn undo() {
  before = @before_unwinding.take() else return
  rearrange(it => it.undo_clear(before))
}

fn within_range(degrees: Int) -> Pull { degrees.clamp(-widest_pull, widest_pull) }

pub fn pull_to(degrees: Int) {
  put_back()
  rearrange(it => it.pull = within_range(degrees))
}

// A drag holds her aside, and then either lets her go or puts her back.
pub fn hold_at(degrees: Int) { @held_at = within_range(degrees) }
pub fn put_back() { @held_at = none }

pub fn hoist() {
  watching.abandon()
  @released_drop = none
}

pub fn let_go() {
  if not @is_waiting { return }

  // If a drag is holding her, this is when its pull is saved.
  pull = @held_at.take() else @saved_rehearsal.pull
  rearrange(it => {
    it.pull = pull
    it.count_drop()
  })

  @released_drop = @planned_drop
}

pub fn let_go_or_hoist() {
  if @is_waiting { let_go() } else { hoist() }
}

// A fall and its replay both wait while a drag is holding her.
task play_the_replay {
  run while watching.is_playing and not @is_waiting

  var clock = await FrameClock.start()
  loop { watching.run_for(await clock.next_frame()) }
}

task fall {
  run while @is_falling and not watching.is_open

  var clock = await FrameClock.start()
  var unspent = 0.0
  loop {
    unspent += await clock.next_frame()
    before = copy @drop
    while unspent >= tick_seconds {
      unspent -= tick_seconds
      if edit @released_drop is some(falling) { falling.tick() }
    }

    music_box.play(tune.between(before, @drop))
    if @verdict is some(verdict) {
      @last_try = Recording(@planned_drop)
      take_a_bow(verdict.stars())
    }
  }
}

fn take_a_bow(stars: Stars) {
  music_box.play(tune.fanfare(stars))
  number = @act_number
  if stars > 0 { @saved_progress.change(it => it.record(number, stars)) }
}
