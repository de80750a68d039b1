// Which pointer is pressing a canvas, with a `T` for what the canvas keeps about that press.
// `on.leave` comes when the window is left, which ends any press.
pub helper one_pointer<T: Copy + Owned>(on.leave) {
  var pointer = 0
  pub var held: T? = none

  // It starts afresh even if this pointer is already down, in case its release was never heard.
  pub fn hold(event: PointerEvent, state: T) { (@pointer, @held) = (event.id, state) }

  pub fn held_by(event: PointerEvent) -> T? {
    if event.id == @pointer { @held } else { none }
  }

  pub fn release() { @held = none }

  // A button that's let go in another window may never be reported.
  task release_on_leaving {
    loop {
      await Window.wait_for(["blur"])
      release()
      on.leave()
    }
  }
}
