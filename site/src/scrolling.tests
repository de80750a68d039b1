// A touch that scrolls the page does nothing else.
import test_tabs { BrowserTab, css, role, wait }
import ./audience {
  all_that_is_saved, announcement, choose_act, page_top, perform, quadruple_win, rewind, stage,
  start_a_drop, time_and_announcement, touch_screen, triple_win,
}

with test_tabs

test "scrolling a phone with a finger on the stage doesn't cost her a winning drop" {
  set_time_limit(2m)
  tab = touch_screen(390, 800)
  start_a_drop(tab, triple_win, -50)
  wait(3s)
  tab.finger_down(stage(), 100.0, 280.0)
  tab.finger_move(stage(), 100.0, 100.0)
  tab.finger_up()
  wait(5s)
  expect tab.is_visible("Bravissima!")
}

fn swipe_up_from(tab: BrowserTab, slider: Str) {
  tab.scroll_by(slider, 0.0, -2000.0)
  (box, before) = (tab.bounding_box(slider), page_top(tab))
  tab.finger_down(slider, box.width * 0.85, box.height / 2.0)
  tab.finger_move(slider, box.width * 0.85, box.height / 2.0 - 150.0)
  tab.finger_up()
  expect page_top(tab) < before
}

test "a swipe up from Pull doesn't cost her a winning drop" {
  set_time_limit(2m)
  (width, height) = each((390, 800), (768, 1024))
  tab = touch_screen(width, height)
  start_a_drop(tab, quadruple_win, -50)
  wait(1s)
  swipe_up_from(tab, "Pull")
  wait(6s)
  expect announcement(tab) == "Voilà! What a quadruple cartwheel!"
  expect tab.is_visible(role(:img, "3 of 3 stars")) and tab.value("Pull") == "-50"
  tab.reload()
  choose_act(tab, 1, stars: 3)
  expect tab.is_visible("50° left")
}

test "a swipe up from either slider leaves a paused replay alone, and the pull while she waits" {
  set_time_limit(2m)
  tab = touch_screen(390, 800)
  perform(tab, quadruple_win, -50)
  rewind(tab)
  tab.click("Next wrap")
  for slider in ["Moment", "Pull"] {
    swipe_up_from(tab, slider)
    wait(1s)
    expect time_and_announcement(tab) == "0.61 s: Twirl!" and tab.is_visible("Play")
    expect tab.is_visible("50° left")
  }

  tab.click("Hoist her up")
  swipe_up_from(tab, "Pull")
  expect tab.is_visible("50° left") and tab.value("Pull") == "-50"
}

type Occasion = waiting | falling | reviewing | paused | playing

// The whole page fits this window, so nothing moves, though the browser still takes a swipe for a
// scroll.
fn seat_for(occasion: Occasion) -> BrowserTab {
  tab = touch_screen(1280, 800)
  tab.type("Pull", "-50")
  if occasion != :waiting { tab.click("Let go") }
  wait(if occasion == :falling { 1s } else { 5s })
  if occasion is :paused | :playing { tab.click("Replay") }
  wait(1s)
  if occasion == :paused { tab.click("Pause") }
  tab
}

// A finger lands on each match, and goes through these points, measured from there.
fn expect_only_scrolls(tab: BrowserTab, selector: Str, swipe: [(F64, F64)]) {
  (shown, saved) = (tab.screen(), all_that_is_saved(tab))
  page = css("html")
  for box in tab.bounding_boxes(css(selector)) {
    (x, y) = (box.x + box.width * 0.85, box.y + box.height / 2.0)
    tab.finger_down(page, x, y)
    for (right, down) in swipe {
      tab.finger_move(page, x + right, y + down)
      expect tab.screen() == shown
    }

    tab.finger_up()
    expect tab.screen() == shown
  }

  expect all_that_is_saved(tab) == saved
}

// The close-up and a wrap's handle keep a finger to themselves, so no scroll starts on them.
test "a scroll does nothing else, whichever control it starts on" {
  set_time_limit(5m)
  tab = seat_for(each(Occasion.reviewing, Occasion.playing))
  controls = "button:not([aria-label^=Move]), input, label, summary, .cue b, .stage"
  expect_only_scrolls(tab, controls, [(0.0, -30.0)])
}

test "what can be dragged isn't moved by a scroll, even one that slants or begins sideways" {
  set_time_limit(5m)
  tab = seat_for(each(Occasion.all))
  swipes: List<List<(F64, F64)>> = [
    [(8.0, 0.0), (8.0, -80.0)],
    [(12.0, 0.0), (12.0, -80.0)],
    [(-64.0, -64.0)],
    [(0.0, 40.0), (-90.0, 40.0)],
  ]

  for swipe in swipes { expect_only_scrolls(tab, "input, .stage", swipe) }
}
