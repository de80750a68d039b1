import test_tabs { BoundingBox, BrowserTab, becomes_true, css, role, wait }
import ./audience { announcement, are_inside, choose_act, finale_win, is_inside, listed, perform, quadruple_win, replay_to_the_end, stage, start_a_drop, take_a_seat, time_and_announcement, touch_screen, triple_win, wind, window_of }

with test_tabs

test "the announcer names each trick once it's complete, in the reverse of the winding" {
  set_time_limit(2m)
  tab = take_a_seat()
  tab.set_frame_rate(10)
  wind(tab, "Arms Hitch Waist Knees Arms Arms")
  tab.click("Let go")
  var calls = List<Text>()
  for _ in 0..40 {
    wait(100ms)
    call = announcement(tab)
    if calls.last() != call { calls.push(call) }
  }

  expect calls == [
    "And she's away!", "Cartwheel!", "Double cartwheel!", "Somersault!", "Twirl! The Funnel!",
    "Reversal!", "Back cartwheel!",
  ]
}

test "a perfect drop gets three stars" {
  tab = take_a_seat()
  perform(tab, triple_win, -50)
  expect tab.is_visible("Bravissima!") and tab.is_visible(role(:img, "3 of 3 stars"))
  expect tab.is_visible("She caught both roses, and stopped 5 cm above the stage.")
  expect tab.texts(css(".review li"))
    == ["Twirl", "Triple cartwheel", "Twirl", "Cartwheel", "The Windmill"]
}

test "the turn that a crash cuts short isn't named" {
  tab = take_a_seat()
  perform(tab, "Arms Arms Arms Arms Arms Arms", 0)
  expect tab.is_visible("She caught no roses, and hit the stage.")
  expect tab.texts(css(".review li")) == ["Quadruple cartwheel", "The Windmill"]
  expect tab.count(css(".review .stars")) == 0
}

test "stopping short is no success, and she can try again as she was" {
  tab = take_a_seat()
  perform(tab, "Arms Arms Waist", -50)
  expect tab.is_visible("She caught 1 of 2 roses, and stopped 2.85 m up, which is too high.")
  expect tab.is_visible("Not quite") and not tab.is_visible("Next act")
  expect announcement(tab) == "Once more, from the top! But what a double cartwheel!"
  tab.click("Try again")
  expect tab.count(css(".review")) == 0
  expect listed(tab) == "Waist Arms Arms" and tab.is_visible("50° left")
}

fn commentary(tab: BrowserTab) -> List<Text> { tab.texts(css(".announcer, .forecast")) }

test "the announcer and the forecast both tell how the drop that's shown has ended" {
  set_time_limit(2m)
  tab = take_a_seat()
  tab.type("Pull", "-50")
  tab.click("Let go")
  wait(1s)
  expect commentary(tab)[1] == "She'll stop 2.85 m up. Wind more."
  wait(5s)
  expect commentary(tab) == [
    "Once more, from the top! But what a double cartwheel!",
    "She stopped 2.85 m up. Wind more.",
  ]
  tab.click("Try again")
  expect commentary(tab) == ["Silence, please…", "She'll stop 2.85 m up. Wind more."]
  for wrap in ["Arms", "Arms", "Waist"] { tab.click(role(:button, wrap)) }
  tab.click("Let go")
  wait(8s)
  expect tab.is_visible(role(:img, "3 of 3 stars"))
  expect commentary(tab)
    == ["Voilà! What a quadruple cartwheel!", "She stopped 5 cm above the stage."]
  perform(tab, triple_win, 0)
  expect commentary(tab) == [
    "Once more, from the top! But what a triple cartwheel!",
    "She stopped 5 cm above the stage.",
  ]
  perform(tab, "Arms Arms Arms Arms Arms", 0)
  expect commentary(tab) == [
    "Is there a carpenter in the house? But what a quadruple cartwheel!",
    "Too much! She hit the stage.",
  ]
}

test "he ends a win on its best trick, and so does the replay, at its last moment alone" {
  set_time_limit(2m)
  tab = take_a_seat()
  perform(tab, quadruple_win, -50)
  expect announcement(tab) == "Voilà! What a quadruple cartwheel!"
  expect tab.is_visible(role(:img, "3 of 3 stars"))
  replay_to_the_end(tab)
  expect time_and_announcement(tab) == "5.90 s: Voilà! What a quadruple cartwheel!"
  tab.press_in("Moment", "left")
  expect time_and_announcement(tab) == "5.89 s: Twirl!"
}

test "he ends on the longest run of turns, if there is one, live and in the replay" {
  set_time_limit(3m)
  tab = take_a_seat()
  for (wraps, pull, ending) in [
    ("Arms ".repeat(5), -50, "Is there a carpenter in the house? But what a quintuple cartwheel!"),
    ("Arms Arms " + "Waist ".repeat(8), 0, "Once more, from the top! But what an 8-fold twirl!"),
    ("Arms Arms Waist Waist Waist", 0, "Once more, from the top! But what a triple twirl!"),
    ("Waist Slipknot Slipknot Waist Hitch Hitch Hitch Knees", 0, "Once more, from the top!"),
    ("", 0, "Once more, from the top!"),
  ] {
    perform(tab, wraps, pull)
    expect announcement(tab) == ending
    replay_to_the_end(tab)
    expect announcement(tab) == ending
  }
}

test "of two runs that tie, he ends on the one that's lower in the list" {
  set_time_limit(2m)
  tab = take_a_seat()
  choose_act(tab, 8)
  perform(tab, finale_win, 65)
  expect announcement(tab) == "Voilà! What a double back twirl!"
}

test "after a crash he praises no turn that was still on her" {
  set_time_limit(3m)
  tab = take_a_seat()
  for (wraps, praise) in [
    // The list's longest run is cut short, is never begun, and is the only run.
    ("Arms Arms Arms Arms Arms", " But what a quadruple cartwheel!"),
    ("Waist Waist Waist Arms Arms Knees Knees Arms Arms", " But what a double somersault!"),
    ("Waist Waist Arms Knees Arms Knees Arms Knees", ""),
  ] {
    perform(tab, wraps, 0)
    expect announcement(tab) == "Is there a carpenter in the house?{praise}"
  }
}

test "with nothing wound there's nothing to name" {
  tab = take_a_seat()
  perform(tab, "", 30)
  expect tab.texts(css(".review li")) == ["No tricks at all"]
}

test "a pause that a crash cuts short isn't named" {
  tab = take_a_seat()
  perform(tab, "Slipknot Knees Arms Arms Arms Arms", 20)
  expect tab.is_visible("Clonk!")
  expect tab.texts(css(".review li")) == ["Quadruple cartwheel", "Somersault", "The Windmill"]
  expect listed(tab, selector: ".cue.off b") == "Arms Arms Arms Arms Knees"
}

fn the_finale_on_a_phone() -> BrowserTab {
  tab = touch_screen(390, 800)
  choose_act(tab, 8)
  tab
}

fn shows_every_trick(tab: BrowserTab) -> Bool {
  are_inside(tab, css(".tricks li"), tab.bounding_box(css(".tricks")))
}

test "on a phone, the finale's review doesn't hide its eighth trick or its showpiece" {
  set_time_limit(2m)
  tab = the_finale_on_a_phone()
  perform(tab, finale_win, 65)
  expect tab.is_visible(role(:img, "3 of 3 stars")) and tab.is_visible("Next act")
  expect tab.texts(css(".review li")) == [
    "Double somersault", "Pause", "Reversal", "Back twirl", "Pause", "Back cartwheel",
    "Double back twirl", "Back cartwheel", "The Second Thought",
  ]

  // The card grows as it opens, so it can't be measured until it's still.
  wait(1s)
  expect shows_every_trick(tab) or tab.is_visible(css(".more"))
}

// His words, and as much of his figure as rises above them.
fn covers_the_announcer(tab: BrowserTab) -> Bool {
  (card, frame) = (tab.bounding_box(css(".review")), tab.bounding_box(stage()))
  scale = frame.width / 1200.0
  figure = BoundingBox {
    x: frame.x + 45.0 * scale,
    y: frame.y + 926.0 * scale,
    width: 80.0 * scale,
    height: 150.0 * scale,
  }

  card.overlaps(figure) or card.overlaps(tab.bounding_box(css(".announcer")))
}

test "the card doesn't cover the announcer when she stops high" {
  set_time_limit(2m)
  tab = take_a_seat()
  perform(tab, "", 0)
  for (width, height) in [(1280, 800), (390, 800)] {
    tab.resize(width, height)
    wait(1s)
    expect tab.is_visible("Once more, from the top!") and not covers_the_announcer(tab)
  }
}

// His megaphone ends 175 cm from the left.
fn expect_readable(tab: BrowserTab, window: BoundingBox) {
  text = css(".announcer span")
  (box, frame) = (tab.bounding_box(text), tab.bounding_box(stage()))
  expect is_inside(box, frame) and is_inside(box, window) and not tab.overflows_horizontally(text)
  expect is_inside(box, tab.bounding_box(css(".announcer")))
  expect box.x >= frame.x + 175.0 * frame.width / 1200.0
  expect not tab.bounding_boxes(css(".review, .release, .replay")).any(other => other.overlaps(box))
}

test "his whole last line can be read, beside the card and at the end of the replay" {
  set_time_limit(3m)
  tab = take_a_seat()
  (wraps, pull, ending) = each(
    ("Arms ".repeat(5), -50, "Is there a carpenter in the house? But what a quintuple cartwheel!"),
    (quadruple_win, -50, "Voilà! What a quadruple cartwheel!"),
    // These are the longest line of all, and the longest under a low card.
    (
      "Arms Arms Knees Knees Knees Knees Hitch Arms",
      0,
      "Is there a carpenter in the house? But what a quadruple back somersault!",
    ),
    ("Knees Knees Hitch", 0, "Once more, from the top! But what a double back somersault!"),
  )

  perform(tab, wraps, pull)
  for is_replay in [false, true] {
    if is_replay { replay_to_the_end(tab) }
    for (width, height) in [(1280, 800), (390, 800), (320, 640)] {
      tab.resize(width, height)
      tab.scroll_by(stage(), 0.0, -2000.0)
      wait(1s)
      expect announcement(tab) == ending and tab.is_visible(css(".review")) != is_replay
      expect_readable(tab, window_of(width, height))
    }
  }
}

// Only the list of tricks may scroll, and the card says so just when it does.
fn expect_nothing_hidden(tab: BrowserTab) {
  card = tab.bounding_box(css(".review"))
  expect is_inside(card, tab.bounding_box(stage())) and not covers_the_announcer(tab)
  expect are_inside(tab, css(".review > *, .review button, .showpiece"), card)
  expect tab.is_visible(css(".more")) != shows_every_trick(tab)
  expect tab.count(css(".tricks .showpiece")) == 0
  expect tab.bounding_box(css(".tricks")).height >= tab.bounding_boxes(css(".tricks li"))[0].height
}

test "whatever she does, and on any screen, the review hides nothing without saying so" {
  set_time_limit(5m)
  tab = the_finale_on_a_phone()
  (wraps, pull) = each(
    ("", 0),
    (finale_win, 65),
    // These have the most tricks, the most showpieces, and the longest cards when she stops high.
    ("Hitch Slipknot ".repeat(12), 0),
    ("Waist Slipknot Waist Waist Waist Waist Hitch Slipknot Knees Hitch Knees Knees Knees", 40),
    ("Hitch Slipknot Waist Slipknot Waist Hitch Slipknot Knees", 20),
    ("Hitch Slipknot Hitch Waist Slipknot Waist Hitch Slipknot", 20),
  )

  start_a_drop(tab, wraps, pull)
  expect becomes_true(30s, () => tab.is_visible(css(".review")))
  for (width, height) in [
    (390, 800), (320, 640), (1280, 800), (844, 390), (820, 1100), (390, 800),
  ] {
    tab.resize(width, height)
    wait(1s)
    expect_nothing_hidden(tab)
  }
}

test "each of 18 tricks can be reached on a phone, by touch and by keyboard" {
  set_time_limit(2m)
  tab = the_finale_on_a_phone()
  perform(tab, "Hitch Waist ".repeat(9), 0)
  wait(1s)
  names = tab.texts(css(".tricks li"))
  expect names.size == 18 and names[..3] == ["Twirl", "Reversal", "Back twirl"]
  expect names[16..] == ["Twirl", "Reversal"] and tab.is_visible("Scroll to see all 18 tricks")
  is_by_touch = each(true, false)
  if not is_by_touch { tab.press_in("Try again", "shift+tab") }
  var seen = Set<Int>()
  for _ in 0..6 {
    frame = tab.bounding_box(css(".tricks"))
    for i, box in tab.bounding_boxes(css(".tricks li")) {
      if is_inside(box, frame) { seen.add(i) }
    }

    if is_by_touch {
      tab.finger_down(css(".tricks"), 150.0, 50.0)
      tab.finger_move(css(".tricks"), 150.0, 10.0)
      tab.finger_up()
    } else {
      tab.press("down")
    }

    wait(1s)
  }

  expect seen.size == 18
}

// This is as many letters across as a phone with large text.
test "a card that opens below the stage doesn't move the list that's being read" {
  set_time_limit(2m)
  tab = touch_screen(240, 490)
  tab.click("Let go")
  tab.scroll_by(stage(), 0.0, 600.0)
  wait(1s)
  before = tab.bounding_box(css(".wraps")).y
  wait(5s)
  expect not tab.bounding_box(css(".review")).overlaps(tab.bounding_box(stage()))
  expect tab.bounding_box(css(".wraps")).y.is_near(before, 1.0)
}

fn solid_stars(tab: BrowserTab, selector: Str) -> Size {
  listed(tab, selector: selector).split_text("★").list().size - 1
}

test "with no colors to go by, every place that shows stars has just those that she earned" {
  set_time_limit(2m)
  tab = take_a_seat()
  for stars, wraps in [
    "Arms",
    "Arms Knees Arms Waist Arms Knees",
    "Arms Arms Arms Arms Waist",
    quadruple_win,
  ] {
    perform(tab, wraps, -50)
    places = [".review", ".goals", "[role=tablist]"]
    expect places.map(place => solid_stars(tab, place)) == [stars, stars, stars]
    expect solid_stars(tab, "body") == stars * places.size
  }
}
