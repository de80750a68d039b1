// Dragging her to one side with a mouse or a finger, and letting go.
import ./rules/theater { rigging, width }
import ./rules/vector { Vector, at }
import ./show

// A press that moves fewer pixels than this is a slip, and doesn't let her go.
const least_drag = 6.0

data Grip { pointer: Int, start: Vector, pull_before: Int, is_pulling: Bool = false }

var grip: Grip? = none

pub live is_pulling = @grip is some(held) and held.is_pulling

pub fn press(event: PointerEvent) {
  if event.button != 0 { return }

  // A second finger is ignored. The same pointer starts afresh, in case its release was never
  // heard.
  if @grip is some(held) and held.pointer != event.id { return }
  @grip = Grip { pointer: event.id, start: at(event.x, event.y), pull_before: show.rehearsal.pull }
}

pub fn drag(event: PointerEvent) {
  held = @grip else return
  pointer = at(event.x, event.y)
  if held.pointer != event.id { return }
  if not held.is_pulling and pointer.distance_to(held.start) < least_drag { return }
  @grip = Grip { ..held, is_pulling: true }
  toward = pointer * (width / event.width) - rigging
  show.pull_to(toward.x.atan2(toward.y).to_degrees().round().to_int_clamped(-180, 180))
}

pub fn release(event: PointerEvent) {
  if @grip?.pointer != some(event.id) { return }
  if @is_pulling { show.let_go() }
  @grip = none
}

// Puts her back where she was before the drag.
pub fn cancel() {
  if @grip is some(held) and held.is_pulling { show.pull_to(held.pull_before) }
  @grip = none
}

// A button that's let go in another window may never be reported.
task cancel_on_leaving {
  loop {
    await Window.wait_for(["blur"])
    cancel()
  }
}
