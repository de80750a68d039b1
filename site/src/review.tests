import test_tabs { BoundingBox, BrowserTab, becomes_true, css, role, wait }
import ./audience {
  announcement, are_inside, choose_act, finale_win, is_inside, listed, perform, quadruple_win,
  stage, start_a_drop, take_a_seat, touch_screen, triple_win,
}

with test_tabs

test "a perfect drop gets three stars" {
  tab = take_a_seat()
  perform(tab, triple_win, -50)
  expect tab.is_visible("Bravissima!") and tab.is_visible(role(:img, "3 of 3 stars"))
  expect tab.is_visible("She caught both roses, and stopped 5 cm above the stage.")
  expect tab.texts(css(".review li"))
    == ["Twirl", "Triple cartwheel", "Twirl", "Cartwheel", "The Windmill"]
}

test "the turn that a crash cuts short isn't named" {
  tab = take_a_seat()
  perform(tab, "Arms Arms Arms Arms Arms Arms", 0)
  expect tab.is_visible("She caught no roses, and hit the stage.")
  expect tab.texts(css(".review li")) == ["Quadruple cartwheel", "The Windmill"]
  expect tab.count(css(".review .stars")) == 0
}

test "stopping short is no success, and she can try again as she was" {
  tab = take_a_seat()
  perform(tab, "Arms Arms Waist", -50)
  expect tab.is_visible("She caught 1 of 2 roses, and stopped 2.85 m up, which is too high.")
  expect tab.is_visible("Not quite") and not tab.is_visible("Next act")
  expect announcement(tab) == "Once more, from the top! But what a double cartwheel!"
  tab.click("Try again")
  expect tab.count(css(".review")) == 0
  expect listed(tab) == "Waist Arms Arms" and tab.is_visible("50° left")
}

test "with nothing wound there's nothing to name" {
  tab = take_a_seat()
  perform(tab, "", 30)
  expect tab.texts(css(".review li")) == ["No tricks at all"]
}

test "a pause that a crash cuts short isn't named" {
  tab = take_a_seat()
  perform(tab, "Slipknot Knees Arms Arms Arms Arms", 20)
  expect tab.is_visible("Clonk!")
  expect tab.texts(css(".review li")) == ["Quadruple cartwheel", "Somersault", "The Windmill"]
  expect listed(tab, selector: ".cue.off b") == "Arms Arms Arms Arms Knees"
}

test "the card goes to the foot of the stage if she stops in its upper half" {
  set_time_limit(2m)
  tab = take_a_seat()

  // Her waist ends 510 and 520 cm down.
  for (wraps, low_cards) in [("Arms Waist Waist", 1), ("Knees Knees Knees", 0)] {
    perform(tab, wraps, 0)
    expect tab.count(css(".review.low")) == low_cards
  }
}

fn the_finale_on_a_phone() -> BrowserTab {
  tab = touch_screen(390, 800)
  choose_act(tab, 8)
  tab
}

fn shows_every_trick(tab: BrowserTab) -> Bool {
  are_inside(tab, css(".tricks li"), tab.bounding_box(css(".tricks")))
}

test "on a phone, the finale's review doesn't hide its eighth trick or its showpiece" {
  set_time_limit(2m)
  tab = the_finale_on_a_phone()
  perform(tab, finale_win, 65)
  expect tab.is_visible(role(:img, "3 of 3 stars")) and tab.is_visible("Next act")
  expect tab.texts(css(".review li")) == [
    "Double somersault", "Pause", "Reversal", "Back twirl", "Pause", "Back cartwheel",
    "Double back twirl", "Back cartwheel", "The Second Thought",
  ]

  // The card grows as it opens, so it can't be measured until it's still.
  wait(1s)
  expect shows_every_trick(tab) or tab.is_visible(css(".more"))
}

// His words, and as much of his figure as rises above them.
fn covers_the_announcer(tab: BrowserTab) -> Bool {
  (card, frame) = (tab.bounding_box(css(".review")), tab.bounding_box(stage()))
  scale = frame.width / 1200.0
  figure = BoundingBox {
    x: frame.x + 45.0 * scale,
    y: frame.y + 926.0 * scale,
    width: 80.0 * scale,
    height: 150.0 * scale,
  }

  card.overlaps(figure) or card.overlaps(tab.bounding_box(css(".announcer")))
}

test "the card doesn't cover the announcer when she stops high" {
  set_time_limit(2m)
  tab = take_a_seat()
  perform(tab, "", 0)
  for (width, height) in [(1280, 800), (390, 800)] {
    tab.resize(width, height)
    wait(1s)
    expect tab.is_visible("Once more, from the top!") and not covers_the_announcer(tab)
  }
}

// Only the list of tricks may scroll, and the card says so just when it does.
fn expect_nothing_hidden(tab: BrowserTab) {
  card = tab.bounding_box(css(".review"))
  expect is_inside(card, tab.bounding_box(stage())) and not covers_the_announcer(tab)
  expect are_inside(tab, css(".review > *, .review button, .showpiece"), card)
  expect tab.is_visible(css(".more")) != shows_every_trick(tab)
  expect tab.count(css(".tricks .showpiece")) == 0
  expect tab.bounding_box(css(".tricks")).height >= tab.bounding_boxes(css(".tricks li"))[0].height
}

test "whatever she does, and on any screen, the review hides nothing without saying so" {
  set_time_limit(5m)
  tab = the_finale_on_a_phone()
  (wraps, pull) = each(
    ("", 0),
    (finale_win, 65),
    // These have the most tricks, the most showpieces, and the longest cards when she stops high.
    ("Hitch Slipknot ".repeat(12), 0),
    ("Waist Slipknot Waist Waist Waist Waist Hitch Slipknot Knees Hitch Knees Knees Knees", 40),
    ("Hitch Slipknot Waist Slipknot Waist Hitch Slipknot Knees", 20),
    ("Hitch Slipknot Hitch Waist Slipknot Waist Hitch Slipknot", 20),
  )

  start_a_drop(tab, wraps, pull)
  expect becomes_true(30s, () => tab.is_visible(css(".review")))
  for (width, height) in [
    (390, 800), (320, 640), (1280, 800), (844, 390), (820, 1100), (390, 800),
  ] {
    tab.resize(width, height)
    wait(1s)
    expect_nothing_hidden(tab)
  }
}

test "each of 18 tricks can be reached on a phone, by touch and by keyboard" {
  set_time_limit(2m)
  tab = the_finale_on_a_phone()
  perform(tab, "Hitch Waist ".repeat(9), 0)
  wait(1s)
  names = tab.texts(css(".tricks li"))
  expect names.size == 18 and names[..3] == ["Twirl", "Reversal", "Back twirl"]
  expect names[16..] == ["Twirl", "Reversal"] and tab.is_visible("Scroll to see all 18 tricks")
  is_by_touch = each(true, false)
  if not is_by_touch { tab.press_in("Try again", "shift+tab") }
  var seen = Set<Int>()
  for _ in 0..6 {
    frame = tab.bounding_box(css(".tricks"))
    for i, box in tab.bounding_boxes(css(".tricks li")) {
      if is_inside(box, frame) { seen.add(i) }
    }

    if is_by_touch {
      tab.finger_down(css(".tricks"), 150.0, 50.0)
      tab.finger_move(css(".tricks"), 150.0, 10.0)
      tab.finger_up()
    } else {
      tab.press("down")
    }

    wait(1s)
  }

  expect seen.size == 18
}

// This is as many letters across as a phone with large text.
test "a card that opens below the stage doesn't move the list that's being read" {
  set_time_limit(2m)
  tab = touch_screen(240, 490)
  tab.click("Let go")
  tab.scroll_by(stage(), 0.0, 600.0)
  wait(1s)
  before = tab.bounding_box(css(".wraps")).y
  wait(5s)
  expect not tab.bounding_box(css(".review")).overlaps(tab.bounding_box(stage()))
  expect tab.bounding_box(css(".wraps")).y.is_near(before, 1.0)
}

fn solid_stars(tab: BrowserTab, selector: Str) -> Size {
  listed(tab, selector: selector).split_text("★").list().size - 1
}

test "with no colors to go by, every place that shows stars has just those that she earned" {
  set_time_limit(2m)
  tab = take_a_seat()
  for stars, wraps in [
    "Arms",
    "Arms Knees Arms Waist Arms Knees",
    "Arms Arms Arms Arms Waist",
    quadruple_win,
  ] {
    perform(tab, wraps, -50)
    places = [".review", ".goals", "[role=tablist]"]
    expect places.map(place => solid_stars(tab, place)) == [stars, stars, stars]
    expect solid_stars(tab, "body") == stars * places.size
  }
}
