import test_tabs { BrowserTab, role, wait }
import ./audience {
  drag_her_to, has_her_waist_at, point_at, slide_finger_to, stage, take_a_seat, touch_at,
  touch_screen, wind,
}

with test_tabs

test "she follows the pointer, no further than 70 degrees, and falls when it's let go" {
  tab = take_a_seat()
  wind(tab, "Arms Arms")
  drag_her_to(tab, 1150.0, 100.0)
  expect tab.is_visible("70° right")
  point_at(tab, 300.0, 390.0)
  wait(1s)
  expect tab.is_visible("45° left") and has_her_waist_at(tab, 450.0, 246.0)
  expect tab.is_visible("Let go")
  tab.pointer_up()
  expect tab.is_visible("Hoist her up")
  tab.reload()
  expect tab.is_visible("45° left")
}

test "a click on the stage doesn't drop her" {
  tab = take_a_seat()
  drag_her_to(tab, 603.0, 310.0)
  tab.pointer_up()
  expect tab.is_visible("Let go") and tab.is_visible("Straight down")
}

test "a finger's drag on the stage lets her go, even if it's too short to have scrolled" {
  tab = touch_screen(390, 800)
  tab.finger_down(stage(), 250.0, 150.0)
  tab.finger_move(stage(), 258.0, 150.0)
  tab.finger_up()
  expect tab.is_visible("Hoist her up") and not tab.is_visible("Straight down")
}

test "Escape puts her back, and letting go afterward does nothing" {
  tab = take_a_seat()
  tab.type("Pull", "20")
  drag_her_to(tab, 300.0, 390.0)
  tab.press("escape")
  tab.pointer_up()
  expect tab.is_visible("Let go") and tab.is_visible("20° right")
}

test "a pull key in mid-drag sets the pull from where she's held, and Escape doesn't undo that" {
  tab = take_a_seat()
  tab.type("Pull", "-50")
  drag_her_to(tab, 900.0, 390.0)
  expect tab.is_visible("45° right")
  for key in [".", "escape"] { tab.press(key) }
  tab.pointer_up()
  expect tab.is_visible("Let go") and tab.is_visible("50° right")
  tab.reload()
  expect tab.is_visible("50° right")
}

test "a second finger is ignored, and a touch that's interrupted puts her back" {
  tab = take_a_seat()
  touch_at(tab, 600.0, 390.0)
  slide_finger_to(tab, 900.0, 390.0)
  tab.finger_down(stage(), 200.0, 300.0, finger: 2)
  tab.finger_move(stage(), 100.0, 300.0, finger: 2)
  tab.finger_up(finger: 2)
  expect tab.is_visible("45° right") and tab.is_visible("Let go")
  tab.cancel_touch()
  expect tab.is_visible("Straight down") and tab.is_visible("Let go")
}

test "Escape doesn't give one act the pull of another" {
  tab = take_a_seat()
  tab.type("Pull", "20")
  drag_her_to(tab, 300.0, 390.0)
  tab.press_in(role(:tab, "Act 1, 0 stars"), "right")
  tab.press("escape")
  expect tab.is_visible("The Slow Waltz") and tab.is_visible("Straight down")
}

type Interruption = escape | leaving_the_window | lost_touch

fn start_a_drag_and_call_it_off(tab: BrowserTab, interruption: Interruption) {
  if interruption == :lost_touch {
    tab.finger_down(stage(), 20.0, 200.0)
    tab.finger_move(stage(), 80.0, 200.0)
  } else {
    tab.point_at(stage(), 20.0, 200.0)
    tab.pointer_down()
    tab.point_at(stage(), 80.0, 200.0)
  }

  wait(400ms)
  expect tab.is_visible("Let go") and not tab.is_visible("20° right")
  match interruption {
    :escape => tab.press("escape")
    :leaving_the_window => {
      tab.hide()
      tab.show()
    }
    :lost_touch => tab.cancel_touch()
  }

  if interruption != :lost_touch { tab.pointer_up() }
}

test "a drag that's called off leaves the page as it was, before, during and after a drop" {
  set_time_limit(2m)
  interruption = each(Interruption.escape, Interruption.leaving_the_window, Interruption.lost_touch)
  tab = take_a_seat()
  wind(tab, "Arms Waist")
  tab.type("Pull", "20")
  for (is_let_go, delay) in [(false, 0s), (true, 1s), (false, 4s)] {
    if is_let_go { tab.click("Let go") }
    wait(delay)
    before = tab.screen()
    start_a_drag_and_call_it_off(tab, interruption)
    expect tab.screen() == before
  }

  expect tab.is_visible("She caught no roses, and stopped 4.05 m up, which is too high.")
}
