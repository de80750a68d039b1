import test_tabs { BrowserTab, css, open_blank_tab, role, wait }
import ./audience { are_inside, listed, perform, take_a_seat, wind }

with test_tabs

test "the announcer names each trick once it's complete, in the reverse of the winding" {
  set_time_limit(2m)
  tab = take_a_seat()
  tab.set_frame_rate(10)
  wind(tab, "Arms Hitch Waist Knees Arms Arms")
  tab.click("Let go")
  var calls = List<Text>()
  for _ in 0..40 {
    wait(100ms)
    call = listed(tab, selector: ".announcer")
    if calls.last() != call { calls.push(call) }
  }

  expect calls == [
    "And she's away!", "Cartwheel!", "Double cartwheel!", "Somersault!", "Twirl! The Funnel!",
    "Reversal!", "Back cartwheel!",
  ]
}

test "a perfect drop gets three stars" {
  tab = take_a_seat()
  perform(tab, "Arms Waist Arms Arms Arms Waist", -50)
  expect tab.is_visible("Bravissima!") and tab.is_visible(role(:img, "3 of 3 stars"))
  expect tab.is_visible("She caught both roses, and stopped 5 cm above the stage.")
  expect tab.texts(css(".tricks li"))
    == ["Twirl", "Triple cartwheel", "Twirl", "Cartwheel", "The Windmill"]
}

test "the turn that a crash cuts short isn't named" {
  tab = take_a_seat()
  perform(tab, "Arms Arms Arms Arms Arms Arms", 0)
  expect tab.is_visible("She caught no roses, and hit the stage.")
  expect tab.texts(css(".tricks li")) == ["Quadruple cartwheel", "The Windmill"]
  expect tab.count(css(".review .stars")) == 0
}

test "stopping short is no success, and she can try again as she was" {
  tab = take_a_seat()
  perform(tab, "Arms Arms Waist", -50)
  expect tab.is_visible("She caught 1 of 2 roses, and stopped 2.85 m up, which is too high.")
  expect tab.is_visible("Not quite") and tab.is_visible("Voilà!") and not tab.is_visible("Next act")
  tab.click("Try again")
  expect tab.count(css(".review")) == 0
  expect listed(tab) == "Waist Arms Arms" and tab.is_visible("50° left")
}

test "with nothing wound there's nothing to name" {
  tab = take_a_seat()
  perform(tab, "", 30)
  expect tab.texts(css(".tricks li")) == ["No tricks at all"]
}

test "a screen that stalls slows her down, and she misses nothing" {
  tab = take_a_seat()
  wind(tab, "Arms Waist Arms Arms Arms Waist")
  tab.type("Pull", "-50")
  tab.set_frame_rate(1)
  tab.click("Let go")
  wait(10s)
  expect tab.count(css(".review")) == 0
  wait(20s)
  expect tab.is_visible("She caught both roses, and stopped 5 cm above the stage.")
}

test "a pause that a crash cuts short isn't named" {
  tab = take_a_seat()
  perform(tab, "Slipknot Knees Arms Arms Arms Arms", 20)
  expect tab.is_visible("Clonk!")
  expect tab.texts(css(".tricks li")) == ["Quadruple cartwheel", "Somersault", "The Windmill"]
  expect listed(tab, selector: ".cue.off b") == "Arms Arms Arms Arms Knees"
}

fn the_finale_on_a_phone() -> BrowserTab {
  tab = open_blank_tab()
  tab.add_touch_screen()
  tab.visit("/")
  tab.resize(390, 800)
  tab.set_frame_rate(5)
  tab.click(role(:tab, "Act 8, 0 stars"))
  tab
}

fn shows_every_trick(tab: BrowserTab) -> Bool {
  are_inside(tab, css(".tricks li"), tab.bounding_box(css(".tricks")))
}

test "on a phone, the finale's review doesn't hide its eighth trick or its showpiece" {
  set_time_limit(2m)
  tab = the_finale_on_a_phone()
  perform(tab, "Arms Waist Waist Arms Slipknot Waist Hitch Slipknot Knees Knees", 65)
  expect tab.is_visible(role(:img, "3 of 3 stars")) and tab.is_visible("Next act")
  expect tab.texts(css(".review li")) == [
    "Double somersault", "Pause", "Reversal", "Back twirl", "Pause", "Back cartwheel",
    "Double back twirl", "Back cartwheel", "The Second Thought",
  ]

  expect shows_every_trick(tab) or tab.is_visible(css(".more"))
}
