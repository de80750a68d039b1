// When a press has become a use of the stage or of a slider, and not a slip or a scroll. A `shift`
// is how far the pointer is from where it went down, in pixels.
//
// The two differ because a mistake costs more on a slider. A pull on the stage only holds her, and
// is called off if the browser scrolls after all. A slider hoists her and saves at once, so it
// waits until a finger has gone clearly sideways.
import ./vector { Vector, at }

// A press on the stage that moves fewer pixels than this is a slip, and doesn't let her go.
const least_pull = 6.0

// The browser lets a finger go up to this many pixels before it decides whether to scroll.
const scroll_slop = 16.0

pub fn is_a_pull(shift: Vector, is_a_finger: Bool, has_lifted: Bool) -> Bool {
  if shift.length() < least_pull { return false }
  if not is_a_finger { return true }

  // A finger that lifts didn't scroll, so even a short drag counts.
  may_yet_scroll = not has_lifted and shift.length() <= scroll_slop
  is_sideways = shift.x.abs() >= shift.y.abs()
  is_sideways and not may_yet_scroll
}

// This is for a finger. The mouse can't scroll by dragging, so it works a slider at once.
pub fn works_a_slider(shift: Vector, has_lifted: Bool) -> Bool {
  is_clearly_sideways = shift.x.abs() - shift.y.abs() > scroll_slop

  // A short drag is taken as a tap at its end.
  is_a_tap = has_lifted and shift.y.abs() <= scroll_slop
  is_clearly_sideways or is_a_tap
}

test "the mouse pulls her once it has gone 6 pixels in any direction" {
  has_lifted = each(true, false)
  expect is_a_pull(at(0.0, 6.0), false, has_lifted)
  expect not is_a_pull(at(5.0, 0.0), false, has_lifted)
}

test "a finger pulls her if it's no steeper than a diagonal, and has lifted or gone past 16 pixels" {
  expect is_a_pull(at(-9.0, 8.0), true, true) and not is_a_pull(at(8.0, -9.0), true, true)
  expect is_a_pull(at(6.0, 0.0), true, true) and not is_a_pull(at(5.0, 0.0), true, true)
  expect is_a_pull(at(17.0, 0.0), true, false) and not is_a_pull(at(16.0, 0.0), true, false)
  expect is_a_pull(at(30.0, 30.0), true, false) and not is_a_pull(at(30.0, 31.0), true, false)
}

test "a finger works a slider by a tap, or by going over 16 pixels more across than up or down" {
  expect works_a_slider(at(-47.0, 30.0), false) and not works_a_slider(at(-46.0, 30.0), false)
  expect works_a_slider(at(0.0, 0.0), true) and not works_a_slider(at(0.0, 0.0), false)
  expect works_a_slider(at(0.0, -16.0), true) and not works_a_slider(at(0.0, -17.0), true)
}
