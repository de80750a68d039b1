import test_tabs { becomes_true, css, wait }
import ./audience { has_her_waist_at, listed, take_a_seat, wind }

with test_tabs

test "the last wrap on is at the top, and the gauge follows the winding" {
  tab = take_a_seat()
  wind(tab, "")
  expect listed(tab) == "" and listed(tab, selector: ".sum") == "0 cm wound + 10.00 m free = 10 m"
  wind(tab, "Arms Knees Hitch Waist Slipknot")
  expect listed(tab) == "Slipknot Waist Hitch Knees Arms"
  expect tab.is_visible("2.80 m wound + 7.20 m free = 10 m")
  expect tab.is_visible("She'll stop 2.85 m up. Wind more.")
  expect tab.count(css(".forecast.good, .forecast.bad")) == 0
  for _ in 0..2 { tab.click("Arms") }
  expect tab.is_visible("She'll stop 45 cm above the stage.")
  expect tab.count(css(".forecast.good")) == 1
  tab.click("Knees")
  expect tab.is_visible("Too much! She'll hit the stage.")
  expect tab.count(css(".forecast.bad")) == 1
}

test "a wrap that the tail is too short for can't be chosen" {
  tab = take_a_seat()
  wind(tab, "Arms Arms Arms Arms Arms Arms Hitch")
  expect tab.is_disabled("Arms") and tab.is_disabled("Knees") and tab.is_enabled("Waist")
  tab.click("Waist")
  expect tab.is_disabled("Hitch") and tab.is_visible("7.80 m wound + 2.20 m free = 10 m")
}

test "a wrap can be moved or removed" {
  tab = take_a_seat()
  wind(tab, "Arms Knees Hitch Waist")
  tab.press_in("Move Waist", "space")
  for key in ["down", "down", "space"] { tab.press(key) }
  expect listed(tab) == "Hitch Knees Waist Arms"
  tab.click("Remove wrap 2")
  expect listed(tab) == "Hitch Waist Arms"
}

test "the list is crossed off from the top as she falls, and the figures still add up" {
  tab = take_a_seat()
  wind(tab, "Arms Arms Knees Waist")
  tab.click("Let go")
  wait(1800ms)
  expect listed(tab, selector: ".cue.off b") == "Waist Knees"
  expect listed(tab, selector: ".cue.running b") == "Arms"
  figures = listed(tab, selector: ".sum").words().filter_map(word => word.to_float())
  expect 1.2 < figures[0] < 2.4 and (figures[0] + figures[1]).is_near(10.0, 0.001)
}

test "a slipknot is the running wrap for as long as she's paused" {
  tab = take_a_seat()
  wind(tab, "Arms Slipknot")
  tab.click("Let go")
  wait(900ms)
  expect listed(tab, selector: ".cue.running b") == "Slipknot"
}

test "winding in mid-fall hoists her up first" {
  tab = take_a_seat()
  wind(tab, "Arms Arms Knees")
  tab.click("Let go")
  wait(1500ms)
  tab.click("Waist")
  wait(2s)
  expect listed(tab) == "Waist Knees Arms Arms" and tab.count(css(".cue.off")) == 0
  expect tab.is_visible("Let go") and has_her_waist_at(tab, 600.0, 310.0)
}

test "a wrap that's dragged to the bottom of the list comes off last" {
  tab = take_a_seat()
  wind(tab, "Arms Knees Waist")
  tab.point_at("Move Waist", 10.0, 10.0)
  tab.pointer_down()
  for y in [30.0, 60.0, 80.0] {
    tab.point_at(css(".scroller"), 14.0, y)
    wait(400ms)
  }

  tab.pointer_up()
  expect listed(tab) == "Knees Arms Waist"
  tab.click("Let go")
  expect becomes_true(10s, () => tab.count(css(".review")) == 1)
  expect tab.texts(css(".review li")) == ["Somersault", "Cartwheel", "Twirl"]
}

test "Unwind all can be undone, even after a double click and a drop" {
  set_time_limit(2m)
  tab = take_a_seat()
  expect not tab.is_visible("Undo")
  tab.double_click("Unwind all")
  expect listed(tab) == ""
  tab.type("Pull", "-30")
  tab.click("Let go")
  tab.click("Undo")
  expect tab.is_visible("Let go") and not tab.is_visible("Undo")
  for _ in 0..2 {
    expect listed(tab) == "Arms Arms Waist" and tab.is_visible("30° left")
    expect tab.is_visible("2.80 m wound + 7.20 m free = 10 m")
    tab.reload()
  }
}

test "Undo never comes under a pointer that's on Unwind all, and the keyboard can reach it" {
  set_time_limit(2m)
  tab = take_a_seat()
  (width, height) = each((1280, 800), (390, 800), (320, 640))
  tab.resize(width, height)
  before = tab.bounding_box("Unwind all")
  tab.press_in("Unwind all", "enter")
  tab.press("enter")
  undo = tab.bounding_box("Undo")
  expect listed(tab) == "" and undo.x + undo.width <= before.x
  tab.press("shift+tab")
  tab.press("enter")
  tab.press("enter")
  expect listed(tab) == "Arms Arms Waist"
}
