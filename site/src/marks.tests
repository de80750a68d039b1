// The chalk marks on the stage.
import test_tabs { BrowserTab, wait }
import ./audience { paint_at, take_a_seat, triple_win, wind }

with test_tabs

// Whether there's a dot in the color of an arm wrap, straight below the rigging at about `y`.
fn has_chalk_near(tab: BrowserTab, y: F64) -> Bool {
  [0.0, 3.0, 6.0].any(down => {
    color = paint_at(tab, 600.0, y + down)
    color.a > 200 and color.r > 180 and color.g > 150 and color.b < 130
  })
}

test "the chalk line reaches further after each drop" {
  tab = take_a_seat()
  wind(tab, "Arms Arms Arms Arms Arms Arms")
  wait(1s)
  expect has_chalk_near(tab, 500.0) and not has_chalk_near(tab, 700.0)
  tab.click("Let go")
  tab.click("Hoist her up")
  wait(1s)
  expect has_chalk_near(tab, 700.0) and not has_chalk_near(tab, 860.0)
  tab.reload()
  wait(1s)
  expect has_chalk_near(tab, 700.0) and not has_chalk_near(tab, 860.0)
}

test "the mark for her toes is as high as the forecast says" {
  tab = take_a_seat()
  wind(tab, "Arms Arms Knees")
  wait(1s)
  expect tab.is_visible("She'll stop 2.55 m up. Wind more.")
  expect paint_at(tab, 635.0, 705.0).a > 200 and paint_at(tab, 635.0, 695.0).a < 100
}

test "a rose is ringed only if the chalk line reaches it" {
  tab = take_a_seat()
  wind(tab, triple_win)
  for (pull, is_ringed) in [(-50, true), (50, false)] {
    tab.type("Pull", "{pull}")
    wait(1s)
    expect (paint_at(tab, 871.0, 486.0).a > 150) == is_ringed
    expect paint_at(tab, 310.0, 662.0).a < 150
  }
}
