// A button that goes away when it's clicked leaves something else under the pointer. This keeps the
// rest of a double click from reaching that. Stet does so by itself for another button, but not for
// a slider or a canvas.
import browser

// Most systems come set to allow this long between the two clicks.
const usual_gap = 500ms

// The click on such a button, until another series of clicks begins.
var first_click: PointerEvent? = none

// A button that's about to go calls this. A key's click has a count of 0.
pub fn absorb_after(event: PointerEvent) {
  if event.click_count == 0 { return }
  @first_click = event
  shield()
}

action shield() {
  restart if running

  await sleep(usual_gap)
}

// It covers the place of the click, so it doesn't matter what has moved there.
pub view Shield() {
  if shield.running and @first_click is some(click) {
    <div
      class="shield"
      class.fingertip={click.touch}
      style.left="{click.client_x}px"
      style.top="{click.client_y}px"
      on.pointerdown={shield()}
      on.mousedown={event.prevent_default()}
    ></div>
  }
}

// A system can be set to allow a longer gap, and the browser's count of the clicks then tells.
task absorb_slow_clicks {
  document.on_mousedown(event => absorb_if_repeated(event), capture: true)
  document.on_click(event => absorb_if_repeated(event), capture: true)
  await sleep(forever)
}

fn absorb_if_repeated(event: MouseEvent) {
  if event.detail <= 1 and not shield.running {
    @first_click = none
  } else if event.detail > 1 and @first_click is not none {
    event.prevent_default()
    event.stop_propagation()
  }
}
