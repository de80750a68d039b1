import test_tabs { role }
import ./audience { listed, take_a_seat, wind }

with test_tabs

test "the whole game can be played from the keyboard" {
  tab = take_a_seat()
  wind(tab, "")
  for key in ["u", "a", "w", "k", "h", "s", "a", "u", ",", ",", ",", "."] { tab.press(key) }
  expect listed(tab) == "Slipknot Hitch Knees Waist Arms" and tab.is_visible("10° left")
  tab.press("g")
  expect tab.is_visible("Hoist her up")
  tab.press("g")
  expect tab.is_visible("Let go")
}

test "holding a key repeats only the pull, which stops at its limit" {
  tab = take_a_seat()
  tab.key_down(".")
  for _ in 0..15 { tab.key_repeat(".") }
  tab.key_up(".")
  expect tab.is_visible("70° right")
  tab.key_down("g")
  tab.key_repeat("g")
  expect tab.is_visible("Hoist her up")
}

test "m turns the sound off, which is remembered, and on again" {
  tab = take_a_seat()
  tab.press("m")
  expect tab.is_visible("Sound is off")
  tab.reload()
  expect tab.is_visible("Sound is off")
  tab.press("m")
  expect tab.is_visible("Sound is on")
}

test "the keys do nothing behind the help" {
  tab = take_a_seat()
  tab.click("How to play")
  expect tab.has_text(role(:dialog), "Tie a slipknot")
  tab.press("s")
  tab.press("escape")
  expect tab.count(role(:dialog)) == 0 and listed(tab) == "Arms Arms Waist"
}

test "the help describes the replay, its key and the last try" {
  tab = take_a_seat()
  tab.click("How to play")
  for words in ["Press a note", "Replay, or go back to the review", "Learn from the last try"] {
    expect tab.has_text(role(:dialog), words)
  }
}
