import test_tabs { BrowserTab, css, wait }
import ./audience {
  all_that_is_saved, choose_act, page_top, perform, quadruple_win, take_a_seat,
  time_and_announcement,
}

with test_tabs

test "a double click on Replay plays the replay, and keeps the card and the pull" {
  set_time_limit(2m)
  tab = take_a_seat()
  (width, height) = each((1280, 800), (1440, 900))
  tab.resize(width, height)
  tab.click("Remove wrap 1")
  tab.type("Pull", "-50")
  tab.click("Let go")
  wait(5s)
  card = tab.screen()
  expect tab.has_text(css(".review"), "stopped 4.05 m up")
  tab.hover("Replay")
  for _ in 0..2 {
    tab.pointer_down()
    tab.pointer_up()
    wait(150ms)
  }

  wait(4s)
  expect tab.count("Moment") == 1
    and time_and_announcement(tab) == "3.21 s: Once more, from the top!"
  tab.click("Back to review")
  expect tab.screen() == card and tab.is_visible("50° left")
  tab.reload()
  expect tab.is_visible("50° left")
}

type Hand = mouse | slipping_mouse | finger

// These are pixels from the window's top left corner.
fn click_at(tab: BrowserTab, hand: Hand, x: F64, y: F64, slip: F64 = 0.0) {
  (page, down_the_page) = (css("html"), y - page_top(tab))
  if hand == :finger {
    tab.finger_down(page, x + slip, down_the_page + slip)
    tab.finger_up()
  } else {
    tab.point_at(page, x, down_the_page)
    tab.pointer_down()
    if hand == :slipping_mouse { tab.point_at(page, x + slip, down_the_page) }
    tab.pointer_up()
  }
}

fn expect_one_click_only(tab: BrowserTab, hand: Hand, button: Str) {
  wait(1s)
  tab.hover(button)
  box = tab.bounding_box(button)
  (x, y) = (box.x + box.width / 2.0, box.y + box.height / 2.0)
  click_at(tab, hand, x, y)
  expect tab.count(button) == 0
  state = (tab.screen(), all_that_is_saved(tab), tab.texts(css("button:focus")))
  click_at(tab, hand, x, y, slip: 7.0)
  expect (tab.screen(), all_that_is_saved(tab), tab.texts(css("button:focus"))) == state
}

test "a second click adds nothing to one on the card's buttons, or on the way back to them" {
  set_time_limit(5m)
  tab = take_a_seat()
  (width, height) = each((1280, 800), (1440, 900), (390, 800), (844, 390))
  tab.resize(width, height)
  for hand in Hand.all {
    // The card is at the foot of the stage when she stops high.
    perform(tab, "", -50)
    for button in ["Replay", "Back to review", "Try again"] {
      expect_one_click_only(tab, hand, button)
    }

    perform(tab, quadruple_win, -50)
    for button in ["Replay", "Back to review", "Next act"] {
      expect_one_click_only(tab, hand, button)
    }

    choose_act(tab, 1, stars: 3)
  }
}

test "a click in the same place a second later is the player's own" {
  set_time_limit(2m)
  tab = take_a_seat()
  perform(tab, "", -50)
  wait(1s)
  tab.click("Replay")
  wait(1s)
  tab.pointer_down()
  tab.pointer_up()
  expect tab.count("Moment") == 0 and not tab.is_visible("50° left")
}
