import test_tabs { BoundingBox, BrowserTab, css, role, wait }
import ./audience {
  announcement, calls_during, choose_act, finale_win, is_inside, perform, quadruple_win,
  replay_to_the_end, stage, take_a_seat, time_and_announcement, triple_win, wind, window_of,
}

with test_tabs

test "the announcer names each trick once it's complete, in the reverse of the winding" {
  set_time_limit(2m)
  tab = take_a_seat()
  tab.set_frame_rate(10)
  wind(tab, "Arms Hitch Waist Knees Arms Arms")
  tab.click("Let go")
  expect calls_during(tab, 4s) == [
    "And she's away!", "Cartwheel!", "Double cartwheel!", "Somersault!", "Twirl! The Funnel!",
    "Reversal!", "Back cartwheel!",
  ]
}

fn commentary(tab: BrowserTab) -> List<Text> { tab.texts(css(".announcer, .forecast")) }

test "the announcer and the forecast both tell how the drop that's shown has ended" {
  set_time_limit(2m)
  tab = take_a_seat()
  tab.type("Pull", "-50")
  tab.click("Let go")
  wait(1s)
  expect commentary(tab)[1] == "She'll stop 2.85 m up. Wind more."
  wait(5s)
  expect commentary(tab) == [
    "Once more, from the top! But what a double cartwheel!",
    "She stopped 2.85 m up. Wind more.",
  ]
  tab.click("Try again")
  expect commentary(tab) == ["Silence, please…", "She'll stop 2.85 m up. Wind more."]
  for wrap in ["Arms", "Arms", "Waist"] { tab.click(role(:button, wrap)) }
  tab.click("Let go")
  wait(8s)
  expect tab.is_visible(role(:img, "3 of 3 stars"))
  expect commentary(tab)
    == ["Voilà! What a quadruple cartwheel!", "She stopped 5 cm above the stage."]
  perform(tab, triple_win, 0)
  expect commentary(tab) == [
    "Once more, from the top! But what a triple cartwheel!",
    "She stopped 5 cm above the stage.",
  ]
  perform(tab, "Arms Arms Arms Arms Arms", 0)
  expect commentary(tab) == [
    "Is there a carpenter in the house? But what a quadruple cartwheel!",
    "Too much! She hit the stage.",
  ]
}

test "he ends a win on its best trick, and so does the replay, at its last moment alone" {
  set_time_limit(2m)
  tab = take_a_seat()
  perform(tab, quadruple_win, -50)
  expect announcement(tab) == "Voilà! What a quadruple cartwheel!"
  expect tab.is_visible(role(:img, "3 of 3 stars"))
  replay_to_the_end(tab)
  expect time_and_announcement(tab) == "5.90 s: Voilà! What a quadruple cartwheel!"
  tab.press_in("Moment", "left")
  expect time_and_announcement(tab) == "5.89 s: Twirl!"
}

test "he ends on the longest run of turns, if there is one, live and in the replay" {
  set_time_limit(3m)
  tab = take_a_seat()
  for (wraps, pull, ending) in [
    ("Arms ".repeat(5), -50, "Is there a carpenter in the house? But what a quintuple cartwheel!"),
    ("Arms Arms " + "Waist ".repeat(8), 0, "Once more, from the top! But what an 8-fold twirl!"),
    ("Arms Arms Waist Waist Waist", 0, "Once more, from the top! But what a triple twirl!"),
    ("Waist Slipknot Slipknot Waist Hitch Hitch Hitch Knees", 0, "Once more, from the top!"),
    ("", 0, "Once more, from the top!"),
  ] {
    perform(tab, wraps, pull)
    expect announcement(tab) == ending
    replay_to_the_end(tab)
    expect announcement(tab) == ending
  }
}

test "of two runs that tie, he ends on the one that's lower in the list" {
  set_time_limit(2m)
  tab = take_a_seat()
  choose_act(tab, 8)
  perform(tab, finale_win, 65)
  expect announcement(tab) == "Voilà! What a double back twirl!"
}

test "after a crash he praises no turn that was still on her" {
  set_time_limit(3m)
  tab = take_a_seat()
  for (wraps, praise) in [
    // The list's longest run is cut short, is never begun, and is the only run.
    ("Arms Arms Arms Arms Arms", " But what a quadruple cartwheel!"),
    ("Waist Waist Waist Arms Arms Knees Knees Arms Arms", " But what a double somersault!"),
    ("Waist Waist Arms Knees Arms Knees Arms Knees", ""),
  ] {
    perform(tab, wraps, 0)
    expect announcement(tab) == "Is there a carpenter in the house?{praise}"
  }
}

// His megaphone ends 175 cm from the left.
fn expect_readable(tab: BrowserTab, window: BoundingBox) {
  text = css(".announcer span")
  (box, frame) = (tab.bounding_box(text), tab.bounding_box(stage()))
  expect is_inside(box, frame) and is_inside(box, window) and not tab.overflows_horizontally(text)
  expect is_inside(box, tab.bounding_box(css(".announcer")))
  expect box.x >= frame.x + 175.0 * frame.width / 1200.0
  expect not tab.bounding_boxes(css(".review, .release, .replay")).any(other => other.overlaps(box))
}

test "his whole last line can be read, beside the card and at the end of the replay" {
  set_time_limit(3m)
  tab = take_a_seat()
  (wraps, pull, ending) = each(
    ("Arms ".repeat(5), -50, "Is there a carpenter in the house? But what a quintuple cartwheel!"),
    (quadruple_win, -50, "Voilà! What a quadruple cartwheel!"),
    // These are the longest line of all, and the longest under a low card.
    (
      "Arms Arms Knees Knees Knees Knees Hitch Arms",
      0,
      "Is there a carpenter in the house? But what a quadruple back somersault!",
    ),
    ("Knees Knees Hitch", 0, "Once more, from the top! But what a double back somersault!"),
  )

  perform(tab, wraps, pull)
  for is_replay in [false, true] {
    if is_replay { replay_to_the_end(tab) }
    for (width, height) in [(1280, 800), (390, 800), (320, 640)] {
      tab.resize(width, height)
      tab.scroll_by(stage(), 0.0, -2000.0)
      wait(1s)
      expect announcement(tab) == ending and tab.is_visible(css(".review")) != is_replay
      expect_readable(tab, window_of(width, height))
    }
  }
}
