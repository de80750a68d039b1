import test_tabs { BrowserTab, css, wait }
import ./audience { cue_sheet, take_a_seat }

with test_tabs

test "a double click on Replay plays the replay, and keeps the card and the pull" {
  set_time_limit(2m)
  tab = take_a_seat()
  (width, height) = each((1280, 800), (1440, 900))
  tab.resize(width, height)
  tab.click("Remove wrap 1")
  tab.type("Pull", "-50")
  tab.click("Let go")
  wait(5s)
  card = tab.screen()
  expect tab.has_text(css(".review"), "stopped 4.05 m up")
  tab.hover("Replay")
  for _ in 0..2 {
    tab.pointer_down()
    tab.pointer_up()
    wait(150ms)
  }

  wait(4s)
  expect tab.count("Moment") == 1 and cue_sheet(tab) == "3.21 s: Once more, from the top!"
  tab.click("Back to review")
  expect tab.screen() == card and tab.is_visible("50° left")
  tab.reload()
  expect tab.is_visible("50° left")
}
