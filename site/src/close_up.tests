import test_tabs { BrowserTab, wait }
import ./audience {
  has_her_bodice_at, has_ribbon_at, listed, perform, point_at, take_a_seat, touch_at, wind,
}

with test_tabs

test "a tap winds the part that's tapped" {
  tab = take_a_seat()
  wind(tab, "")
  for y in [-39.0, 45.0, 0.0] {
    point_at(tab, 3.0, y, canvas: :close_up)
    tab.pointer_down()
    tab.pointer_up()
  }

  expect listed(tab) == "Waist Knees Arms"
}

test "a second finger takes over from the first" {
  tab = take_a_seat(has_touch: true)
  touch_at(tab, 3.0, -39.0, canvas: :close_up)
  touch_at(tab, 3.0, 45.0, canvas: :close_up, finger: 2)
  tab.finger_up()
  expect listed(tab) == "Arms Arms Waist"
  tab.finger_up(finger: 2)
  expect listed(tab) == "Knees Arms Arms Waist"
}

test "each time round her is one wrap, and letting go adds no more" {
  tab = take_a_seat()
  wind(tab, "")
  point_at(tab, -50.0, 0.0, canvas: :close_up)
  tab.pointer_down()
  for (x, y) in [(50.0, 0.0), (-50.0, 0.0), (50.0, 0.0), (-50.0, 45.0), (50.0, 45.0)] {
    point_at(tab, x, y, canvas: :close_up)
  }

  tab.pointer_up()
  point_at(tab, -50.0, 0.0, canvas: :close_up)
  point_at(tab, 50.0, 0.0, canvas: :close_up)
  expect listed(tab) == "Knees Waist Waist"
}

test "the ribbon is painted on the parts that are wound" {
  tab = take_a_seat()
  wind(tab, "Knees Knees Knees")
  wait(2s)
  expect has_ribbon_at(tab, 8.0, 42.0, canvas: :close_up)
    and not has_ribbon_at(tab, 48.0, -39.0, canvas: :close_up)
  wind(tab, "Arms Arms Arms")
  wait(2s)
  expect not has_ribbon_at(tab, 8.0, 42.0, canvas: :close_up)
    and has_ribbon_at(tab, 48.0, -39.0, canvas: :close_up)
}

test "the ribbon is gone from her once it has come off" {
  tab = take_a_seat()
  wind(tab, "Knees Knees Knees")
  wait(2s)
  expect has_ribbon_at(tab, -6.0, 42.0, canvas: :close_up)
  perform(tab, "Knees Knees Knees", 0)
  expect not has_ribbon_at(tab, -6.0, 42.0, canvas: :close_up)
}

test "a press that's left behind in another window winds nothing" {
  tab = take_a_seat()
  wind(tab, "")
  point_at(tab, -50.0, 0.0, canvas: :close_up)
  tab.pointer_down()
  tab.hide()
  tab.show()
  point_at(tab, 50.0, 0.0, canvas: :close_up)
  expect listed(tab) == ""
}

// Her bodice is below the middle when she sits in a heap.
fn is_sitting_upright(tab: BrowserTab) -> Bool {
  [-6.0, 0.0, 6.0].any(aside => has_her_bodice_at(tab, aside, 42.0, canvas: :close_up))
}

test "after a crash in the middle of a turn, she sits upright as she does on the stage" {
  tab = take_a_seat()
  perform(tab, "Arms Arms Arms Arms Arms", 0)
  wait(1s)
  expect tab.is_visible("Clonk!") and is_sitting_upright(tab)
}

// Four cartwheels leave 85 cm, so these crash at different points of a turn, and in both
// directions.
test "wherever in a turn she crashes, the close-up shows her sitting up" {
  set_time_limit(2m)
  tab = take_a_seat()
  innermost = each("Arms Knees", "Arms Waist", "Arms Hitch", "Knees Slipknot", "Waist Knees")
  perform(tab, "{innermost} Arms Arms Arms Arms", 0)
  wait(1s)
  expect tab.is_visible("Clonk!") and is_sitting_upright(tab)
}
