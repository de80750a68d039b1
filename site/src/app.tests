import test_tabs { BrowserTab, becomes_true, css, role, wait }
import ./audience {
  announcement, are_inside, calls_during, choose_act, close_up, has_a_rose_at, has_her_waist_at,
  has_ribbon_at, page_top, paint_at, phone, stage, take_a_seat, triple_win, wind, window_of,
}

with test_tabs

test "the README's example wins Act I, in the words that it gives" {
  set_time_limit(2m)
  tab = take_a_seat()
  for wrap in ["Arms", "Arms", "Waist"] { tab.click(role(:button, wrap)) }
  expect tab.is_visible("First Steps") and tab.is_visible("She'll stop 5 cm above the stage.")
  for _ in 0..10 { tab.press(",") }
  expect tab.is_visible("50° left")
  tab.click("Let go")
  expect becomes_true(1s, () => announcement(tab) != "Silence, please…")
  expect calls_during(tab, 7s) == [
    "And she's away!", "Twirl!", "Cartwheel!", "Double cartwheel!",
    "Triple cartwheel! The Windmill!", "Quadruple cartwheel! The Windmill!", "Twirl!",
    "Voilà! What a quadruple cartwheel!",
  ]

  expect tab.is_visible(role(:img, "3 of 3 stars"))
  expect tab.texts(css(".review :is(h2, .summary, li, button)")) == [
    "Bravissima!",
    "She caught both roses, and stopped 5 cm above the stage.",
    "Twirl",
    "Quadruple cartwheel",
    "Twirl",
    "The Windmill",
    "Try again",
    "Replay",
    "Next act",
  ]
}

test "the roses are painted where the act has them" {
  tab = take_a_seat()
  wait(1s)
  expect has_a_rose_at(tab, 817.0, 486.0) and has_a_rose_at(tab, 256.0, 662.0)
  expect not has_a_rose_at(tab, 383.0, 486.0)
}

// Looks at her upper arm, given how far down the stage her waist is.
fn has_ribbon_on_her_arm(tab: BrowserTab, waist: F64) -> Bool {
  [-42.0, -39.0, -36.0].any(up => has_ribbon_at(tab, 572.0, waist + up))
}

test "she falls to just above the stage, takes the roses with her, and leaves a trail" {
  tab = take_a_seat()
  wind(tab, triple_win)
  wait(2s)
  expect has_ribbon_on_her_arm(tab, 310.0)
  tab.type("Pull", "-50")
  tab.click("Let go")
  wait(8s)
  expect not has_a_rose_at(tab, 817.0, 486.0) and not has_a_rose_at(tab, 256.0, 662.0)
  expect has_her_waist_at(tab, 600.0, 870.0) and not has_ribbon_on_her_arm(tab, 870.0)
  expect paint_at(tab, 817.0, 486.0).a > 60 and paint_at(tab, 817.0, 500.0).a == 0
}

test "all three canvases are painted again for a sharper screen" {
  tab = take_a_seat()
  widths = [1.0, 2.0].map(ratio => {
    tab.resize(1280, 800, pixel_ratio: ratio)
    wait(1s)
    [1, 2, 3].map(layer => tab.attribute(css(".stage > canvas:nth-child({layer})"), "width"))
  })

  box = tab.bounding_box(stage())
  for i, ratio in [1.0, 2.0] {
    expect widths[i].all(pixels => pixels?.to_float() == some(box.width.round() * ratio))
  }
}

test "turning the sound off is remembered" {
  tab = take_a_seat()
  tab.click("Sound is on")
  tab.reload()
  expect tab.is_visible("Sound is off")
}

test "it fits a phone, a tablet and a small laptop" {
  tab = take_a_seat()
  for (width, height) in [(320, 640), (390, 800), (844, 390), (820, 1100), (1366, 650)] {
    tab.resize(width, height)
    expect not tab.overflows_horizontally(css("html"))
    expect tab.bounding_box(stage()).width >= 290.0
  }
}

test "a phone's first screen has the act's title and showpiece, and all that's needed to play it" {
  set_time_limit(2m)
  tab = take_a_seat(has_touch: each(true, false))
  tab.resize(390, 800)
  for act in 1..=8 {
    choose_act(tab, act)
    tab.scroll_by(stage(), 0.0, -2000.0)
    wait(200ms)
    expect tab.count(css(".choice")) == 5
    for target in [css("h1, .placard, .choice, .forecast"), stage(), "Let go"] {
      expect are_inside(tab, target, phone)
    }
  }

  expect tab.texts(css(".placard div"))
    == ["The Grand Finale", "The Second Thought: somersault, pause, reversal, twirl"]
  tab.resize(1280, 800)
  expect not tab.is_visible(css(".placard"))
}

test "the stage stays in view as the page scrolls, just on a phone that has room for that" {
  set_time_limit(2m)
  tab = take_a_seat()
  for (width, height, stays) in [
    (320, 704, true), (671, 704, true), (320, 703, false), (319, 704, false), (672, 704, false),
  ] {
    tab.resize(width, height)
    tab.scroll_by(css(".release"), 0.0, 4000.0)
    wait(400ms)
    expect page_top(tab) < 0.0 and are_inside(tab, stage(), window_of(width, height)) == stays
  }
}

test "once the window has been left, no canvas takes the mouse to be still pressed" {
  set_time_limit(2m)
  tab = take_a_seat()
  before = tab.screen()
  expect tab.count(css("canvas[role=img]")) == 2
  canvas = each(stage(), close_up())
  box = tab.bounding_box(canvas)
  for sweeps in [0, 3] {
    tab.point_at(canvas, box.width * 0.1, box.height / 2.0)
    tab.pointer_down()
    tab.hide()
    tab.show()
    for i in 0..sweeps {
      tab.point_at(canvas, box.width * [0.9, 0.1][i % 2], box.height / 2.0)
    }

    tab.pointer_up()
    expect tab.screen() == before
  }
}

test "nothing that's done at random breaks the page" {
  set_time_limit(3m)
  take_a_seat().run_random_steps(60)
}
