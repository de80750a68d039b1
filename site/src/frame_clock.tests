import test_tabs { css, wait }
import ./audience { announcement, listed, perform, take_a_seat, triple_win, wind }

with test_tabs

test "a screen that stalls slows her down, and she misses nothing" {
  tab = take_a_seat()
  wind(tab, triple_win)
  tab.type("Pull", "-50")
  tab.set_frame_rate(1)
  tab.click("Let go")
  wait(10s)
  expect tab.count(css(".review")) == 0
  wait(20s)
  expect tab.is_visible("She caught both roses, and stopped 5 cm above the stage.")
}

test "on a screen that stalls, a replay moves on by a quarter of a second a frame" {
  set_time_limit(2m)
  tab = take_a_seat()
  perform(tab, "Waist Arms Arms", -50)
  tab.set_frame_rate(1)
  tab.click("Replay")
  var times: List<Text> = []
  for _ in 0..20 {
    time = listed(tab, selector: ".time")
    if times.last() != time { times.push(time) }
    wait(1s)
  }

  expect times == List.filled_by(16, frame => "{(0.25 * F64(frame)).to_fixed(2)} s") + ["3.93 s"]
  expect tab.is_visible("Play")
  expect announcement(tab) == "Once more, from the top! But what a double cartwheel!"
}
