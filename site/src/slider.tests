import test_tabs { wait }
import ./audience { perform, quadruple_win, rewind, start_a_drop, touch_screen }

with test_tabs

test "a sideways drag or a tap still works Pull" {
  set_time_limit(2m)
  tab = touch_screen(390, 800)
  start_a_drop(tab, quadruple_win, -50)
  wait(1s)
  box = tab.bounding_box("Pull")
  tab.finger_down("Pull", box.width * 0.18, box.height / 2.0)
  tab.finger_move("Pull", box.width, box.height / 2.0)
  expect tab.is_visible("Let go") and tab.is_visible("70° right")
  tab.finger_up()
  expect tab.is_visible("Let go") and tab.is_visible("70° right")
  tab.finger_down("Pull", 1.0, box.height / 2.0)
  tab.finger_up()
  expect tab.is_visible("70° left") and tab.value("Pull") == "-70"
  tab.reload()
  expect tab.is_visible("70° left")
}

test "a tap or a press on Moment pauses it, even on the thumb, and the mouse can drag it" {
  set_time_limit(2m)
  tab = touch_screen(390, 800)
  perform(tab, "Arms Arms", 0)
  rewind(tab)
  box = tab.bounding_box("Moment")
  tab.click("Play")
  tab.finger_down("Moment", 1.0, box.height / 2.0)
  tab.finger_up()
  expect tab.is_visible("Play") and tab.value("Moment") == "0"
  tab.click("Play")
  tab.point_at("Moment", 1.0, box.height / 2.0)
  tab.pointer_down()
  expect tab.is_visible("Play") and tab.value("Moment") == "0"
  tab.point_at("Moment", box.width, box.height / 2.0)
  expect tab.attribute("Moment", "max") == tab.value("Moment")
  tab.pointer_up()
  tab.finger_down("Moment", 1.0, box.height / 2.0)
  tab.finger_up()
  expect tab.value("Moment") == "0"
}
