import test_tabs { BrowserTab, role, wait }
import ./audience { listed, perform, take_a_seat, wind }

with test_tabs

fn close_up() -> Text { role(:img, "A close-up of the acrobat") }

// These take a place that's measured from her waist.
fn point_at(tab: BrowserTab, x: F64, y: F64) {
  scale = tab.bounding_box(close_up()).width / 190.0
  tab.point_at(close_up(), (95.0 + x) * scale, (125.0 + y) * scale)
}

fn has_ribbon_at(tab: BrowserTab, x: F64, y: F64) -> Bool {
  scale = tab.bounding_box(close_up()).width / 190.0
  color = tab.color_at(close_up(), (95.0 + x) * scale, (125.0 + y) * scale)
  color.a > 200 and color.r > color.g + 90
}

test "a tap winds the part that's tapped" {
  tab = take_a_seat()
  wind(tab, "")
  for y in [-39.0, 45.0, 0.0] {
    point_at(tab, 3.0, y)
    tab.pointer_down()
    tab.pointer_up()
  }

  expect listed(tab) == "Waist Knees Arms"
}

test "each time round her is one wrap, and letting go adds no more" {
  tab = take_a_seat()
  wind(tab, "")
  point_at(tab, -50.0, 0.0)
  tab.pointer_down()
  for (x, y) in [(50.0, 0.0), (-50.0, 0.0), (50.0, 0.0), (-50.0, 45.0), (50.0, 45.0)] {
    point_at(tab, x, y)
  }

  tab.pointer_up()
  point_at(tab, -50.0, 0.0)
  point_at(tab, 50.0, 0.0)
  expect listed(tab) == "Knees Waist Waist"
}

test "the ribbon is painted on the parts that are wound" {
  tab = take_a_seat()
  wind(tab, "Knees Knees Knees")
  wait(2s)
  expect has_ribbon_at(tab, 8.0, 42.0) and not has_ribbon_at(tab, 48.0, -39.0)
  wind(tab, "Arms Arms Arms")
  wait(2s)
  expect not has_ribbon_at(tab, 8.0, 42.0) and has_ribbon_at(tab, 48.0, -39.0)
}

test "the ribbon is gone from her once it has come off" {
  tab = take_a_seat()
  wind(tab, "Knees Knees Knees")
  wait(2s)
  expect has_ribbon_at(tab, -6.0, 42.0)
  perform(tab, "Knees Knees Knees", 0)
  expect not has_ribbon_at(tab, -6.0, 42.0)
}

test "a press that's left behind in another window winds nothing" {
  tab = take_a_seat()
  wind(tab, "")
  point_at(tab, -50.0, 0.0)
  tab.pointer_down()
  tab.hide()
  tab.show()
  point_at(tab, 50.0, 0.0)
  expect listed(tab) == ""
}

// Her bodice is the only teal there. It's below the middle when she sits in a heap.
fn is_sitting_upright(tab: BrowserTab) -> Bool {
  scale = tab.bounding_box(close_up()).width / 190.0
  [-6.0, 0.0, 6.0].any(aside => {
    color = tab.color_at(close_up(), (95.0 + aside) * scale, (125.0 + 42.0) * scale)
    color.a == 255 and color.g > color.r + 40
  })
}

test "after a crash in the middle of a turn, she sits upright as she does on the stage" {
  tab = take_a_seat()
  perform(tab, "Arms Arms Arms Arms Arms", 0)
  wait(1s)
  expect tab.is_visible("Clonk!") and is_sitting_upright(tab)
}

// Four cartwheels leave 85 cm, so these crash at different points of a turn, and in both
// directions.
test "wherever in a turn she crashes, the close-up shows her sitting up" {
  set_time_limit(2m)
  tab = take_a_seat()
  innermost = each("Arms Knees", "Arms Waist", "Arms Hitch", "Knees Slipknot", "Waist Knees")
  perform(tab, "{innermost} Arms Arms Arms Arms", 0)
  wait(1s)
  expect tab.is_visible("Clonk!") and is_sitting_upright(tab)
}
