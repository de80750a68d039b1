import test_tabs { BrowserTab, css, wait }
import ./audience { choose_act, paint_at, perform, quadruple_win, take_a_seat }

with test_tabs

fn has_the_band_at(tab: BrowserTab, x: F64, y: F64) -> Bool {
  color = paint_at(tab, x, y)
  50 < color.a < 80 and color.b > color.r
}

// Whether the faint band is where the winding below takes her with a pull of 30° left, and of 50°
// left.
fn trails(tab: BrowserTab) -> List<Bool> {
  wait(400ms)
  [(379.6, 789.5), (822.9, 368.7)].map(((x, y)) => has_the_band_at(tab, x, y))
}

fn labels(tab: BrowserTab) -> List<Text> { tab.texts(css(".shortfall")) }

fn miss_both_roses() -> BrowserTab {
  tab = take_a_seat()
  expect trails(tab) == [false, false] and labels(tab).is_empty()
  perform(tab, quadruple_win, -30)
  expect labels(tab).is_empty()
  tab.click("Try again")
  expect trails(tab) == [true, false] and labels(tab) == ["3 cm", "80 cm"]
  tab
}

test "the last try stays put until another drop has finished, or another act is opened" {
  set_time_limit(2m)
  tab = miss_both_roses()
  places = tab.bounding_boxes(css(".shortfall"))
  expect places[0].y < places[1].y and places[0].x > places[1].x
  tab.type("Pull", "-50")
  tab.press("h")
  expect trails(tab)[0] and tab.bounding_boxes(css(".shortfall")) == places
  tab.press("u")
  tab.click("Let go")
  wait(600ms)
  expect not trails(tab)[0] and labels(tab).is_empty()
  tab.click("Hoist her up")
  expect trails(tab)[0] and labels(tab) == ["3 cm", "80 cm"]
  tab.click("Let go")
  wait(7s)
  tab.click("Try again")

  // This takes the dotted line off the trail.
  tab.type("Pull", "0")
  expect trails(tab) == [false, true] and labels(tab).is_empty()
  choose_act(tab, 2)
  choose_act(tab, 1, stars: 3)
  expect trails(tab) == [false, false]
}

test "reloading, or a visit to another act, clears the last try and its labels" {
  set_time_limit(2m)
  tab = miss_both_roses()
  if each(true, false) {
    tab.reload()
  } else {
    for act in [2, 1] { choose_act(tab, act) }
  }

  expect trails(tab) == [false, false] and labels(tab).is_empty()
}

test "a drop that was all last swing leaves its labels, and no band" {
  set_time_limit(2m)
  tab = take_a_seat()
  perform(tab, "", -50)
  tab.click("Try again")
  expect labels(tab) == ["1.92 m", "3.86 m"]

  // She's moved out of the way, and each place is just outside the thin arc that she swung along.
  for (pull, angles) in [(70, [-50.0, -35.0, -20.0]), (-70, [0.0, 15.0, 30.0])] {
    tab.type("Pull", "{pull}")
    wait(1s)
    for angle in angles.map(degrees => degrees.to_radians()) {
      expect not has_the_band_at(tab, 600.0 + 225.0 * angle.sin(), 90.0 + 225.0 * angle.cos())
    }
  }
}
