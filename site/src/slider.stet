// A slider that a scroll can safely start on. The browser's own jumps to a finger as it lands, so
// what a touch asks for is held back until it has turned out to be a tap or a sideways drag.
import browser
import ./rules/gestures { works_a_slider }
import ./rules/vector { Vector, at }

data Undecided { start: Vector, asked_for: Int? = none }

// `on.grab` comes when it's taken hold of, even if that doesn't move it.
pub view Slider(position: Int, on.slide: Int, on.grab, ...input) {
  var touch: Undecided? = none

  fn land(handle: EventHandle) {
    finger = browser.event_of(handle)?.as<TouchEvent>()?.changed_touches.first() else return
    @touch = Undecided { start: at(finger.client_x, finger.client_y) }
  }

  fn ask_for(number: Int) {
    if edit @touch is some(undecided) { undecided.asked_for = number } else { on.slide(number) }
  }

  fn decide(event: PointerEvent, has_lifted: Bool) {
    undecided = @touch else return
    shift = at(event.client_x, event.client_y) - undecided.start
    if not works_a_slider(shift, has_lifted) { return }
    @touch = none
    on.grab()
    if undecided.asked_for is some(number) { on.slide(number) }
  }

  // A scroll ends the pointer's events with no pointerup. The touch's own go on until the finger
  // lifts, and the browser may go on sliding until then.
  <input
    type="range"
    value={position}
    on.input={ask_for(value)}
    on.mousedown={on.grab()}
    on.touchstart={land(event.handle)}
    on.pointermove={decide(event, false)}
    on.pointerup={decide(event, true)}
    on.touchend={@touch = none}
    on.touchcancel={@touch = none}
    ...
  />
}
