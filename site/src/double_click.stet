// A button that goes away when it's clicked leaves something else under the pointer. This keeps the
// rest of a double click from reaching that. Stet does so by itself for another button, but not for
// a slider or a canvas.
//
// There are two guards. The shield goes by the time and the place, and stops a quick second click
// or tap. The other goes by the browser's count of the clicks, and stops a slow one.
import browser

// Most systems come set to allow this long between the two clicks.
const usual_gap = 500ms

// The click whose place the shield is covering, while it's up.
var shielded_click: PointerEvent? = none

// Whether the latest series of clicks has already pressed such a button.
var is_series_spent = false

// A button that's about to go calls this. A key's click has a count of 0.
pub fn absorb_after(click: PointerEvent) {
  if click.click_count == 0 { return }
  cover_for_a_while(click)
  @is_series_spent = true
}

action cover_for_a_while(click: PointerEvent) {
  restart if running

  @shielded_click = click
  await sleep(usual_gap)
  @shielded_click = none
}

// It covers the place of the click, so it doesn't matter what has moved there. Each press that it
// stops keeps it up for longer.
pub view Shield() {
  if @shielded_click is some(click) {
    <div
      class="shield"
      class.fingertip={click.touch}
      style.left="{click.client_x}px"
      style.top="{click.client_y}px"
      on.pointerdown={cover_for_a_while(click)}
      on.mousedown={event.prevent_default()}
    ></div>
  }
}

// A system can be set to allow a longer gap, and the browser's count of the clicks then tells.
task absorb_slow_clicks {
  document.on_mousedown(event => absorb_if_spent(event), capture: true)
  document.on_click(event => absorb_if_spent(event), capture: true)
  await sleep(forever)
}

fn absorb_if_spent(event: MouseEvent) {
  is_a_repeat = event.detail > 1
  if is_a_repeat and @is_series_spent {
    event.prevent_default()
    event.stop_propagation()
  }

  // A first click begins a new series, but not while the shield is up.
  if not is_a_repeat and @shielded_click is none { @is_series_spent = false }
}
