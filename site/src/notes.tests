import test_tabs { BrowserTab, css, wait }
import ./audience {
  are_inside, fumble_the_finale, laptop, listed, paint_at, perform, phone, quadruple_win, rewind,
  stage, take_a_seat, time_and_announcement,
}

with test_tabs

fn notes(tab: BrowserTab) -> List<Text> { tab.texts(css(".notes button, p.notes")) }

test "each missed rose has a note, at every moment, which pauses where she was nearest" {
  set_time_limit(2m)
  tab = take_a_seat()
  fumble_the_finale(tab)
  tab.click("Replay")
  expected: List<Text> = [
    "Rose 1: missed by 46 cm, on wrap 1 (Knees)",
    "Rose 2: missed by 21 cm, on wrap 6 (Knees)",
    "Rose 4: missed by 1.73 m, on her last swing",
    "Rose 5: missed by 60 cm, on wrap 8 (Arms)",
  ]

  expect notes(tab) == expected
  tab.click(expected[1])
  wait(1s)
  expect time_and_announcement(tab) == "2.87 s: Back somersault!"
    and tab.count(css(".cue.off")) == 5
  expect tab.is_visible("2.50 m wound + 7.50 m free = 10 m")
  expect tab.texts(css(".rose-number"))
    == ["Rose 1", "Rose 2", "Rose 3 (caught)", "Rose 4", "Rose 5"]
  tab.click(expected[0])
  expect time_and_announcement(tab) == "0.25 s: And she's away!" and tab.count(css(".cue.off")) == 0
  expect tab.texts(css(".rose-number")) == ["Rose 1", "Rose 2", "Rose 3", "Rose 4", "Rose 5"]
  tags = tab.bounding_boxes(css(".rose-number"))
  expect tags.map(tag => tag.y) == tags.map(tag => tag.y).sorted()
  tab.press_in("Moment", "end")
  expect listed(tab, selector: ".time") == "6.43 s" and notes(tab) == expected
  tab.click("Back to review")
  expect tab.count(css(".notes, .rose-number")) == 0
}

test "a crash has the last note, and the pause that it cut short is never called" {
  set_time_limit(2m)
  tab = take_a_seat()
  perform(tab, "Slipknot Knees Arms Arms Arms Arms", 0)
  tab.click("Replay")
  expect notes(tab) == [
    "Rose 1: missed by 1.56 m, on wrap 2 (Arms)",
    "Rose 2: missed by 2.83 m, on wrap 3 (Arms)",
    "Hit the stage on wrap 6 (Slipknot)",
  ]

  tab.click("Hit the stage on wrap 6 (Slipknot)")
  expect time_and_announcement(tab)
    == "3.65 s: Is there a carpenter in the house? But what a quadruple cartwheel!"
  tab.click("Previous wrap")
  expect time_and_announcement(tab) == "3.54 s: Somersault!"
  while tab.is_visible("Somersault!") { tab.press_in("Moment", "right") }
  expect time_and_announcement(tab)
    == "3.65 s: Is there a carpenter in the house? But what a quadruple cartwheel!"
  perform(tab, "Arms Arms Arms Arms Arms", -50)
  tab.click("Replay")
  expect notes(tab)
    == ["Rose 2: missed by 27 cm, on wrap 5 (Arms)", "Hit the stage on her last swing"]
}

test "with no notes it says that she caught every rose, but not after a crash" {
  set_time_limit(2m)
  tab = take_a_seat()
  perform(tab, "Waist Arms Arms", -50)
  tab.click("Replay")
  expect notes(tab) == ["Rose 2: missed by 2.36 m, on her last swing"]
  perform(tab, quadruple_win, -50)
  tab.click("Replay")
  expect notes(tab) == ["She caught every rose."]
  perform(tab, "Arms Arms Waist Arms Arms Arms Waist", -50)
  tab.click("Replay")
  expect notes(tab).size == 1 and notes(tab)[0].starts_with("Hit the stage on ")
}

// Whether there's a line half way from where she hangs to each of Act I's roses.
fn lines(tab: BrowserTab) -> List<Bool> {
  wait(400ms)
  [(708.5, 398.0), (428.0, 486.0)].map(((x, y)) => {
    color = paint_at(tab, x, y)
    color.a > 200 and color.b > 200
  })
}

test "a line joins her waist to each rose at its moment, however that's reached, and at no other" {
  set_time_limit(2m)
  tab = take_a_seat()
  perform(tab, "", 0)
  rewind(tab)
  expect notes(tab) == [
    "Rose 1: missed by 2.18 m, on her last swing",
    "Rose 2: missed by 4.31 m, on her last swing",
  ]
  for note in notes(tab) {
    tab.click("Next wrap")
    tab.click(note)
    expect listed(tab, selector: ".time") == "0.01 s" and lines(tab) == [true, true]
  }

  for moment in [0, 1, 2] {
    tab.type("Moment", "{moment}")
    expect lines(tab) == [moment == 1, moment == 1]
  }
}

test "the whole stage, the controls and the first note are in view together, and none overlap" {
  set_time_limit(3m)
  tab = take_a_seat(has_touch: each(true, false))
  tab.resize(390, 800)
  fumble_the_finale(tab)
  controls = css(".replay button, .replay input, .time, .notes li:first-child")
  for scrolled in [-2000.0, 2000.0] {
    tab.scroll_by(css(".release"), 0.0, scrolled)
    wait(400ms)
    tab.click("Replay")
    wait(400ms)
    expect are_inside(tab, stage(), phone) and are_inside(tab, controls, phone)
    expect not tab.bounding_box(css(".theater")).overlaps(tab.bounding_box(css(".notes")))
    tab.click("Back to review")
  }

  tab.click("Replay")
  for (width, height) in [(390, 800), (320, 640), (844, 390), (820, 1100), (1280, 800)] {
    tab.resize(width, height)
    tab.scroll_by(stage(), 0.0, -2000.0)
    wait(400ms)
    frame = tab.bounding_box(stage())
    expect not tab.overflows_horizontally(css("html")) and frame.width >= 290.0
    expect not tab.bounding_boxes(css(".replay, .notes")).any(box => box.overlaps(frame))
  }

  expect are_inside(tab, stage(), laptop) and are_inside(tab, css(".replay, .notes"), laptop)
}
