import test_tabs { BrowserTab, css, role, wait }
import ./audience {
  all_that_is_saved, announcement, choose_act, drag_her_to, listed, perform, quadruple_win, rewind,
  take_a_seat, time_and_announcement, wind,
}

with test_tabs

test "watching saves nothing and leaves Undo on offer, and Undo ends it" {
  set_time_limit(2m)
  tab = take_a_seat()
  perform(tab, "", 0)
  saved = all_that_is_saved(tab)
  expect not saved.is_empty()
  tab.press("r")
  for round in 0..3 {
    if round > 0 { tab.click("Play") }
    wait(3s)
    expect time_and_announcement(tab) == "2.01 s: Once more, from the top!"
  }

  tab.click("Previous wrap")
  expect time_and_announcement(tab) == "0.00 s: Silence, please…"
    and all_that_is_saved(tab) == saved
  tab.click("Undo")
  expect tab.count("Moment") == 0 and listed(tab) == "Arms Arms Waist" and tab.is_visible("Let go")
}

test "a replayed win records no star" {
  set_time_limit(2m)
  tab = take_a_seat()
  perform(tab, quadruple_win, -50)
  tab.store(:local, "progress", none)
  tab.click("Replay")
  wait(7s)
  expect time_and_announcement(tab) == "5.90 s: Voilà! What a quadruple cartwheel!"
  tab.click("Back to review")
  wait(1s)
  expect tab.is_visible("Bravissima!") and tab.stored(:local, "progress") is none
}

test "a drag that's called off leaves a replay as it was, paused or playing" {
  set_time_limit(2m)
  tab = take_a_seat()
  perform(tab, "Waist Arms Arms", -50)
  rewind(tab)
  tab.type("Moment", "188")
  for is_playing in [false, true] {
    if is_playing { tab.click("Play") }
    before = tab.screen()
    drag_her_to(tab, 900.0, 390.0)
    expect tab.is_visible("45° right")
    wait(1s)
    tab.press("escape")
    tab.pointer_up()
    expect tab.screen() == before and time_and_announcement(tab) == "1.57 s: Double cartwheel!"
    wait(4s)
    expect (tab.screen() != before) == is_playing
  }
}

test "winding Knees here or in another tab ends the replay, and then r does nothing" {
  set_time_limit(2m)
  (tab, other) = (take_a_seat(), take_a_seat())
  perform(tab, "Waist Arms Arms", -50)
  rewind(tab)
  tab.type("Moment", "188")
  [tab, other][each(0, 1)].click(role(:button, "Knees"))
  wait(400ms)
  expect tab.count("Moment") == 0 and tab.is_visible("Let go")
  expect listed(tab) == "Knees Arms Arms Waist"
  before = tab.screen()
  tab.press("r")
  expect tab.screen() == before
}

type Hoist = button | key | pull | removal | unwinding | drag | another_act

test "whatever hoists her ends the replay" {
  set_time_limit(3m)
  tab = take_a_seat()
  for hoist in Hoist.all {
    perform(tab, "Hitch", 0)
    tab.click("Replay")
    wait(600ms)
    expect tab.count("Moment") == 1
    match hoist {
      :button => tab.click("Hoist her up")
      :key => tab.press("g")
      :pull => tab.type("Pull", "10")
      :removal => tab.click("Remove wrap 1")
      :unwinding => tab.click("Unwind all")
      :drag => {
        drag_her_to(tab, 900.0, 390.0)
        expect tab.is_visible("45° right")
        tab.pointer_up()
      }
      :another_act => choose_act(tab, 2)
    }

    expect tab.count("Moment") == 0 and tab.count(css(".review")) == 0
    expect tab.is_visible(if hoist == :drag { "Hoist her up" } else { "Let go" })
  }
}

fn readings(tab: BrowserTab) -> List<Text> {
  tab.texts(css(".announcer, .goals, .cue.off b, .cue.running small, .sum, .forecast"))
}

test "a replay reads just as the drop did, frame for frame" {
  set_time_limit(3m)
  tab = take_a_seat()
  wind(tab, each("Waist Knees Hitch Slipknot Arms", "Slipknot Knees Arms Arms Arms Arms"))
  runs = ["Let go", "Replay"].map(button => {
    tab.click(button)
    var seen: List<List<Text>> = [readings(tab)]
    for _ in 0..35 {
      wait(200ms)
      if seen.last() != readings(tab) { seen.push(readings(tab)) }
    }

    seen
  })

  expect runs[0].size > 12 and runs[1] == runs[0]
}

test "the longest drop can be replayed to its end" {
  set_time_limit(3m)
  tab = take_a_seat()
  choose_act(tab, 8)
  for _ in 0..19 { tab.press("s") }
  tab.type("Pull", "70")
  tab.click("Let go")
  wait(22s)
  tab.click("Replay")
  wait(22s)
  expect announcement(tab) == "Once more, from the top!" and tab.is_visible("Play")
  tab.click("Previous wrap")
  expect announcement(tab) == "19-fold pause!"
}
