// A touch that scrolls the page does nothing else.
import test_tabs { BrowserTab, css, role, wait }
import ./audience { cue_sheet, listed, perform, rewind, touch_screen, wind }

with test_tabs

const three_stars = "Waist Arms Arms Arms Arms Waist"

fn page_top(tab: BrowserTab) -> F64 { tab.bounding_box(css("html")).y }

fn swipe_up_from(tab: BrowserTab, slider: Str) {
  tab.scroll_by(slider, 0.0, -2000.0)
  (box, before) = (tab.bounding_box(slider), page_top(tab))
  tab.finger_down(slider, box.width * 0.85, box.height / 2.0)
  tab.finger_move(slider, box.width * 0.85, box.height / 2.0 - 150.0)
  tab.finger_up()
  expect page_top(tab) < before
}

test "a swipe up from Pull doesn't cost her a winning drop" {
  set_time_limit(2m)
  (width, height) = each((390, 800), (768, 1024))
  tab = touch_screen(width, height)
  wind(tab, three_stars)
  tab.type("Pull", "-50")
  tab.click("Let go")
  wait(1s)
  swipe_up_from(tab, "Pull")
  wait(6s)
  expect listed(tab, selector: ".announcer") == "Voilà! What a quadruple cartwheel!"
  expect tab.is_visible(role(:img, "3 of 3 stars")) and tab.value("Pull") == "-50"
  tab.reload()
  expect tab.is_visible("50° left")
}

test "a swipe up from either slider leaves a paused replay alone, and the pull while she waits" {
  set_time_limit(2m)
  tab = touch_screen(390, 800)
  perform(tab, three_stars, -50)
  rewind(tab)
  tab.click("Next wrap")
  for slider in ["Moment", "Pull"] {
    swipe_up_from(tab, slider)
    wait(1s)
    expect cue_sheet(tab) == "0.61 s: Twirl!" and tab.is_visible("Play")
    expect tab.is_visible("50° left")
  }

  tab.click("Hoist her up")
  swipe_up_from(tab, "Pull")
  expect tab.is_visible("50° left") and tab.value("Pull") == "-50"
}

test "a sideways drag or a tap still works Pull" {
  set_time_limit(2m)
  tab = touch_screen(390, 800)
  wind(tab, three_stars)
  tab.type("Pull", "-50")
  tab.click("Let go")
  wait(1s)
  box = tab.bounding_box("Pull")
  tab.finger_down("Pull", box.width * 0.18, box.height / 2.0)
  tab.finger_move("Pull", box.width, box.height / 2.0)
  expect tab.is_visible("Let go") and tab.is_visible("70° right")
  tab.finger_up()
  expect tab.is_visible("Let go") and tab.is_visible("70° right")
  tab.finger_down("Pull", 1.0, box.height / 2.0)
  tab.finger_up()
  expect tab.is_visible("70° left") and tab.value("Pull") == "-70"
  tab.reload()
  expect tab.is_visible("70° left")
}
