// Dragging her to one side with a mouse or a finger, and letting go.
import ./rules/theater { rigging, width }
import ./rules/vector { Vector, at }
import ./show

// A press that moves fewer pixels than this is a slip, and doesn't let her go.
const least_drag = 6.0

// The browser lets a finger go up to this many pixels before it decides whether to scroll.
pub const scroll_slop = 16.0

data Grip { pointer: Int, start: Vector, is_pulling: Bool = false }

var grip: Grip? = none

pub live is_pulling = @grip is some(held) and held.is_pulling

pub fn press(event: PointerEvent) {
  if event.button != 0 { return }

  // A second finger is ignored. The same pointer starts afresh, in case its release was never
  // heard.
  if @grip is some(held) and held.pointer != event.id { return }
  show.put_back()
  @grip = Grip { pointer: event.id, start: at(event.x, event.y) }
}

pub fn drag(event: PointerEvent) {
  held = @grip else return
  may_yet_scroll = event.touch and at(event.x, event.y).distance_to(held.start) <= scroll_slop
  if held.is_pulling or not may_yet_scroll { follow(held, event) }
}

fn follow(held: Grip, event: PointerEvent) {
  pointer = at(event.x, event.y)
  if held.pointer != event.id { return }
  if not held.is_pulling and not begins_a_pull(pointer - held.start, event.touch) { return }
  @grip = Grip { ..held, is_pulling: true }
  toward = pointer * (width / event.width) - rigging
  show.hold_at(toward.x.atan2(toward.y).to_degrees().round().to_int_clamped(-180, 180))
}

// A finger that goes up or down is about to scroll the page.
fn begins_a_pull(shift: Vector, is_a_finger: Bool) -> Bool {
  shift.length() >= least_drag and not (is_a_finger and shift.y.abs() > shift.x.abs())
}

expect begins_a_pull(at(0.0, 6.0), false) and not begins_a_pull(at(5.0, 0.0), false)
expect begins_a_pull(at(-9.0, 8.0), true) and not begins_a_pull(at(8.0, -9.0), true)

pub fn release(event: PointerEvent) {
  held = @grip else return
  if held.pointer != event.id { return }

  // A finger that lifts didn't scroll, so even a short drag counts.
  if not held.is_pulling { follow(held, event) }
  if @is_pulling { show.let_go() }
  @grip = none
}

// Puts her back where she was before the drag.
pub fn cancel() {
  show.put_back()
  @grip = none
}

// A button that's let go in another window may never be reported.
task cancel_on_leaving {
  loop {
    await Window.wait_for(["blur"])
    cancel()
  }
}
