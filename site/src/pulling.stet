// Dragging her to one side with a mouse or a finger, and letting go.
import ./grip { one_pointer }
import ./rules/gestures { is_a_pull }
import ./rules/theater { rigging, width }
import ./rules/vector { Vector, at }
import ./show

// A press does nothing until it has become a pull, and then stays one.
type Press = undecided(start: Vector) | pull

live grip = one_pointer<Press>(on.leave: show.put_back())

pub live is_pulling = @grip.held is some(:pull)

pub fn press(event: PointerEvent) {
  if event.button != 0 { return }

  // A second finger is ignored here, where on the close-up it takes over.
  if @grip.held is not none and @grip.held_by(event) is none { return }
  show.put_back()
  @grip.hold(event, :undecided(at(event.x, event.y)))
}

pub fn drag(event: PointerEvent) {
  match @grip.held_by(event) {
    some(:undecided(start)) => pull_if_meant(start, event, false)
    some(:pull) => pull_toward(event)
    none => {}
  }
}

pub fn release(event: PointerEvent) {
  held = @grip.held_by(event) else return
  if held is :undecided(start) { pull_if_meant(start, event, true) }
  if @is_pulling { show.let_go() }
  @grip.release()
}

// Puts her back where she was before the drag.
pub fn cancel() {
  show.put_back()
  @grip.release()
}

fn pull_if_meant(start: Vector, event: PointerEvent, has_lifted: Bool) {
  if not is_a_pull(at(event.x, event.y) - start, event.touch, has_lifted) { return }
  @grip.hold(event, :pull)
  pull_toward(event)
}

fn pull_toward(event: PointerEvent) {
  toward = at(event.x, event.y) * (width / event.width) - rigging
  show.hold_at(toward.x.atan2(toward.y).to_degrees().round().to_int_clamped(-180, 180))
}
