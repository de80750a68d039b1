// The state of the show: the act, how she's wound and pulled, and the drop that's under way.
import ./rules/acts
import ./rules/drop { Drop, Pull, tick_seconds, widest_pull }
import ./rules/rehearsal { Rehearsal }
import ./rules/verdict { judge, landing_of }
import ./rules/wrap { Wrap }

pub live act = acts.program[0]

pub var rehearsal = Rehearsal(acts.program[0].answer.perch)

// This is none until she's let go, and stays after she has stopped.
var performance: Drop? = none

live waiting = Drop(@rehearsal.ribbon(), @rehearsal.pull, roses: @act.roses)
pub live drop = @performance else @waiting
pub live is_waiting = @performance is none
pub live is_falling = @performance is some(falling) and not falling.is_over()
pub live path = @waiting.path()
pub live landing = landing_of(@waiting.ribbon)
pub live verdict = judge(@drop, @act.request)

// Any change brings her back up first, so nothing is ever wound in mid-air.
fn rearrange(change: fn(edit Rehearsal)) {
  hoist()
  change(edit @rehearsal)
}

pub fn wind(wrap: Wrap) {
  if @rehearsal.has_room_for(wrap) { rearrange(it => it.wind(wrap)) }
}

pub fn remove(id: Int) { rearrange(it => it.remove(id)) }
pub fn move(id: Int, depth: Size) { rearrange(it => it.move(id, depth)) }
pub fn unwind_all() { rearrange(it => it.clear()) }

pub fn pull_to(degrees: Int) {
  pull: Pull = degrees.clamp(-widest_pull, widest_pull)
  rearrange(it => it.pull = pull)
}

pub fn hoist() { @performance = none }

pub fn let_go() {
  if not @is_waiting { return }
  @performance = @waiting
  @rehearsal.drops_made += 1
}

task fall {
  run while @is_falling

  var last_frame = await Window.next_frame()
  var unspent = 0.0
  loop {
    now = await Window.next_frame()

    // A hidden tab gets no frames, so a long gap counts as a short one.
    unspent += min(now - last_frame, 250.0) / 1000.0
    last_frame = now
    while unspent >= tick_seconds {
      unspent -= tick_seconds
      if edit @performance is some(falling) { falling.tick() }
    }
  }
}
