import test_tabs { BrowserTab, css, role, wait }
import ./audience {
  announcement, choose_act, finale_win, fumble_the_finale, has_a_rose_at, has_her_waist_at,
  is_inside, listed, perform, quadruple_win, rewind, stage, take_a_seat, time_and_announcement,
  touch_screen, window_of,
}

with test_tabs

fn roses_hanging(tab: BrowserTab) -> Size {
  wait(400ms)
  [(817.0, 486.0), (256.0, 662.0)].count(((x, y)) => has_a_rose_at(tab, x, y))
}

test "going back through a win rewinds wraps, rehangs roses and takes back calls and goals" {
  set_time_limit(2m)
  tab = take_a_seat()
  perform(tab, quadruple_win, -50)
  rewind(tab)
  expect tab.count(css(".review")) == 0 and time_and_announcement(tab) == "0.00 s: Silence, please…"
  expect roses_hanging(tab) == 2 and tab.is_visible("5.60 m wound + 4.40 m free = 10 m")
  for time in ["0.61", "1.39", "2.11", "2.83", "3.54", "3.89", "5.90", "5.90"] {
    expect tab.is_visible(role(:tab, "Act 1, 3 stars"))
    tab.click("Next wrap")
    expect listed(tab, selector: ".time") == "{time} s"
  }

  expect time_and_announcement(tab) == "5.90 s: Voilà! What a quadruple cartwheel!"
    and tab.count(role(:img, "Earned")) == 3
  expect roses_hanging(tab) == 0 and tab.is_visible("She stopped 5 cm above the stage.")
  for _ in 0..3 { tab.click("Previous wrap") }
  expect time_and_announcement(tab) == "2.83 s: Triple cartwheel! The Windmill!"
    and roses_hanging(tab) == 1
  expect tab.count(role(:img, "Earned")) == 0
    and tab.is_visible("She'll stop 5 cm above the stage.")
  expect tab.is_visible("1.60 m wound + 8.40 m free = 10 m")
  expect listed(tab, selector: ".cue.off b") == "Waist Arms Arms Arms"
  tab.press_in("Moment", "left")
  expect time_and_announcement(tab) == "2.82 s: Double cartwheel!"
  expect tab.is_visible("1.61 m wound + 8.39 m free = 10 m")
  expect listed(tab, selector: ".cue.off b, .cue.running small") == "Waist Arms Arms cartwheel"
  expect tab.is_visible(role(:tab, "Act 1, 3 stars"))
}

test "it plays to the end and pauses, starts over slowly, and gives back the same card" {
  set_time_limit(2m)
  tab = take_a_seat()
  choose_act(tab, 8)
  perform(tab, finale_win, 65)
  review = tab.screen()
  rewind(tab)
  for _ in 0..3 { tab.click("Next wrap") }
  expect time_and_announcement(tab) == "2.21 s: Pause!"
  tab.press_in("Moment", "left")
  expect time_and_announcement(tab) == "2.20 s: Double somersault!"
  for _ in 0..3 { tab.click("Next wrap") }
  expect time_and_announcement(tab) == "2.89 s: Back twirl! The Second Thought!"
  tab.click("Play")
  wait(7s)
  expect time_and_announcement(tab) == "8.28 s: Voilà! What a double back twirl!"
    and tab.count(css(".review")) == 0
  tab.click("Slow")
  expect tab.attribute("Slow", "aria-pressed") == "true"
  tab.set_frame_rate(20)
  tab.click("Play")
  wait(2s)
  expect 54 <= (tab.value("Moment").to_int() else 0) <= 60
  tab.click("Back to review")
  expect tab.is_visible("Bravissima!") and tab.is_visible("Next act") and tab.screen() == review
}

test "the slider and both wrap buttons pause it, even with no stop to go to" {
  set_time_limit(2m)
  tab = take_a_seat()
  perform(tab, "Arms Arms", 0)
  rewind(tab)
  for (control, result) in [
    ("Previous wrap", "0.00 s: Silence, please…"),
    ("Next wrap", "0.85 s: Cartwheel!"),
    ("Moment", "0.50 s: And she's away!"),
  ] {
    tab.click("Play")
    if control == "Moment" { tab.type(control, "60") } else { tab.click(control) }
    wait(1s)
    expect tab.is_visible("Play") and time_and_announcement(tab) == result
  }
}

test "the keyboard keeps its place going into a replay and out again" {
  set_time_limit(2m)
  tab = take_a_seat()
  tab.press("g")
  tab.press("r")
  expect tab.count("Moment") == 0
  wait(5s)
  tab.press("r")
  expect tab.is_focused("Pause")
  for key in ["space", "tab", "end", "left"] { tab.press(key) }
  expect tab.is_visible("Play") and announcement(tab) == "Twirl!"
  tab.press("r")
  expect tab.is_focused("Replay") and tab.is_visible("Not quite")
  tab.press("enter")
  tab.press_in("Back to review", "enter")
  expect tab.is_focused("Replay")
}

test "after a jump, the very next frame has her where she was and turned as she was" {
  set_time_limit(2m)
  tab = take_a_seat()
  perform(tab, "Arms Arms", 0)
  rewind(tab)
  tab.set_frame_rate(60)
  wait(400ms)

  // At 0.50 s she's half way through a cartwheel, so her bodice is below her waist.
  for (moment, waist, bodice) in [(60, 370.0, 28.0), (0, 310.0, 0.0), (400, 550.0, 0.0)] {
    tab.type("Moment", "{moment}")
    wait(20ms)
    expect has_her_waist_at(tab, 600.0, waist + bodice)
  }
}

test "a finger can work the buttons and drag the slider" {
  set_time_limit(2m)
  tab = touch_screen(390, 800)
  perform(tab, "Arms Arms", 0)
  tab.tap("Replay")
  wait(400ms)
  box = tab.bounding_box("Moment")
  tab.finger_down("Moment", box.width * 0.1, box.height / 2.0)
  tab.finger_move("Moment", box.width, box.height / 2.0)
  tab.finger_up()
  expect tab.is_visible("Play")
    and tab.is_visible("Once more, from the top! But what a double cartwheel!")
  tab.tap("Previous wrap")
  expect tab.is_visible("Double cartwheel!")
  tab.tap("Back to review")
  expect tab.is_visible("Not quite")
}

test "nothing that's done at random breaks a replay" {
  set_time_limit(3m)
  tab = take_a_seat()
  perform(tab, "Arms Hitch", 30)
  tab.click("Replay")
  tab.run_random_steps(20)
}

fn expect_the_stage_in_view(tab: BrowserTab, width: Int, height: Int) {
  frame = tab.bounding_box(stage())
  expect is_inside(frame, window_of(width, height))
  expect not tab.bounding_boxes(css(".release, .replay, .notes")).any(box => box.overlaps(frame))
}

test "on a phone that's held sideways, the whole stage is in view all through a replay" {
  set_time_limit(2m)
  (width, height) = each((844, 390), (800, 360), (932, 430))
  tab = touch_screen(width, height)
  perform(tab, "Waist Arms Arms Arms Waist", -50)
  wait(1s)
  tab.tap("Replay")
  for _ in 0..7 {
    expect_the_stage_in_view(tab, width, height)
    wait(1s)
  }

  expect listed(tab, selector: ".time") == "5.18 s"
  for control in ["Moment", "Previous wrap", "Next wrap", "Slow", "Play", "Back to review"] {
    before = tab.screen()
    tab.tap(control)
    expect tab.screen() != before
    wait(1s)
  }

  expect tab.is_visible(css(".review"))
}

test "a replay opens with the whole stage in view, on any screen and however it was scrolled" {
  set_time_limit(5m)
  tab = touch_screen(390, 800)
  fumble_the_finale(tab)
  width = each(240, 320, 568, 700, 1024, 1280)
  for height in [260, 360, 480, 640, 720, 1024] {
    tab.resize(width, height)
    for scrolled in [-4000.0, 4000.0] {
      tab.scroll_by(css(".release"), 0.0, scrolled)
      wait(400ms)
      tab.press("r")
      wait(400ms)
      expect_the_stage_in_view(tab, width, height)
      expect tab.is_focused("Pause")
      tab.press("r")
    }
  }
}
