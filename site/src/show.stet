// The state of the show: the act, how she's wound and pulled, and the drop that's under way.
import ./rules/acts
import ./rules/drop { Drop, tick_seconds }

pub live act = acts.program[0]

// This is none until she's let go, and stays after she has stopped.
var performance: Drop? = none

live waiting = @act.answer.drop(roses: @act.roses)
pub live drop = @performance else @waiting
pub live is_falling = @performance is some(falling) and not falling.is_over()

pub fn let_go() {
  if not @is_falling { @performance = @waiting }
}

task fall {
  run while @is_falling

  var last_frame = await Window.next_frame()
  var unspent = 0.0
  loop {
    now = await Window.next_frame()

    // A hidden tab gets no frames, so a long gap counts as a short one.
    unspent += min(now - last_frame, 250.0) / 1000.0
    last_frame = now
    while unspent >= tick_seconds {
      unspent -= tick_seconds
      if edit @performance is some(falling) { falling.tick() }
    }
  }
}
