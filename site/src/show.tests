import test_tabs { BrowserTab, css, role }
import ./audience { listed, take_a_seat }

with test_tabs

type Change = wind_arms | tie_a_hitch | unwind | unwind_all | move_down | pull | go | other_act
type Changes = List<Change> where it.size <= 10

fn make(tab: BrowserTab, change: Change) {
  match change {
    :wind_arms => tab.press("a")
    :tie_a_hitch => tab.press("h")
    :unwind => tab.press("u")
    :unwind_all => if tab.is_enabled("Unwind all") { tab.click("Unwind all") }
    :move_down => if tab.count(role(:button, "Move Hitch")) == 1 {
      tab.press_in("Move Hitch", "space")
      for key in ["down", "space"] { tab.press(key) }
    }
    :pull => tab.press(".")
    :go => tab.press("g")
    :other_act => open(tab, if tab.is_visible("First Steps") { 2 } else { 1 })
  }
}

fn open(tab: BrowserTab, act: Int) { tab.click(role(:tab, "Act {act}, 0 stars")) }

// The list and the pull of each of the first two acts.
fn setups(tab: BrowserTab) -> List<Text> {
  [2, 1].map(act => {
    open(tab, act)
    "{listed(tab)}, {listed(tab, selector: ".angle")}"
  })
}

test "whatever the player has set up is there after a reload" (changes: Changes) {
  set_time_limit(2m)
  tab = take_a_seat()
  for change in changes { make(tab, change) }
  before = setups(tab)
  tab.reload()
  expect setups(tab) == before
}
