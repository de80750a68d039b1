import random
import test_tabs { BrowserTab, role, wait }
import ./audience {
  choose_act, drag_her_to, has_a_rose_at, listed, start_a_drop, take_a_seat, triple_win,
}

with test_tabs

type Change = wind_arms | tie_a_hitch | unwind | unwind_all | move_down | pull | go | other_act

fn make(tab: BrowserTab, change: Change) {
  match change {
    :wind_arms => tab.press("a")
    :tie_a_hitch => tab.press("h")
    :unwind => tab.press("u")
    :unwind_all => if tab.is_enabled("Unwind all") { tab.click("Unwind all") }
    :move_down => if tab.count(role(:button, "Move Hitch")) == 1 {
      tab.press_in("Move Hitch", "space")
      for key in ["down", "space"] { tab.press(key) }
    }
    :pull => tab.press(".")
    :go => tab.press("g")
    :other_act => choose_act(tab, if tab.is_visible("First Steps") { 2 } else { 1 })
  }
}

// The list and the pull of each of the first two acts.
fn setups(tab: BrowserTab) -> List<Text> {
  [2, 1].map(act => {
    choose_act(tab, act)
    "{listed(tab)}, {listed(tab, selector: ".angle")}"
  })
}

test "a winding and its pull outlast a reload" {
  tab = take_a_seat()
  audience.wind(tab, "Knees Hitch Waist")
  tab.type("Pull", "35")
  tab.reload()
  expect listed(tab) == "Waist Hitch Knees" and tab.is_visible("35° right")
}

test "leaving an act in mid-fall earns nothing, and each act keeps its own winding" {
  tab = take_a_seat()
  start_a_drop(tab, triple_win, -50)
  wait(4s)
  choose_act(tab, 2)
  wait(3s)
  expect listed(tab) == "" and has_a_rose_at(tab, 359.0, 396.0)
  expect tab.is_visible(role(:tab, "Act 2, 0 stars"))
  choose_act(tab, 1)
  expect listed(tab) == "Waist Arms Arms Arms Waist Arms" and tab.is_visible("50° left")
}

test "whatever the player has set up is there after a reload" {
  set_time_limit(3m)
  tab = take_a_seat()
  var chance = random.new(each(1, 2, 3))
  var changes = Change.all[..] + Change.all
  chance.shuffle(edit changes)
  for run in changes.chunks(4) {
    for change in run { make(tab, change) }
    before = setups(tab)
    tab.reload()
    expect setups(tab) == before
  }
}

test "two tabs share their windings, and only a change to her own act hoists her up" {
  set_time_limit(2m)
  (first, second) = (take_a_seat(), take_a_seat())
  choose_act(second, 2)
  first.click("Let go")
  audience.wind(second, "Knees Hitch")
  wait(400ms)
  expect first.is_visible("Hoist her up")
  choose_act(second, 1)
  second.press(each("a", "."))
  wait(400ms)
  expect first.is_visible("Let go")
  first.press("k")
  wait(400ms)
  expect listed(second).starts_with("Knees Arms") and setups(first) == setups(second)
  expect setups(first)[0] == "Hitch Knees, Straight down"
}

test "if nothing can be saved, the page says so and each act still keeps its winding" {
  tab = take_a_seat()
  tab.set_storage_full(true)
  audience.wind(tab, "Knees")
  choose_act(tab, 2)
  audience.wind(tab, "Hitch Waist")
  expect setups(tab) == ["Waist Hitch, Straight down", "Knees, Straight down"]
  expect tab.is_visible("Your changes couldn't be saved on this device.")
}

test "a win that couldn't be saved has its stars until a reload" {
  set_time_limit(2m)
  tab = take_a_seat()
  tab.set_storage_full(true)
  for wrap in ["Arms", "Arms", "Waist"] { tab.click(role(:button, wrap)) }
  tab.type("Pull", "-50")
  tab.click("Let go")
  wait(7s)
  expect tab.is_visible("Bravissima!") and tab.is_visible(role(:tab, "Act 1, 3 stars"))
  expect tab.is_visible("Your changes couldn't be saved on this device.")
  tab.reload()
  expect tab.is_visible(role(:tab, "Act 1, 0 stars"))
  expect listed(tab) == "Arms Arms Waist" and tab.is_visible("Straight down")
}

fn saved_act(
  perch: Int = 2200,
  wraps: Str = "knot",
  pull: Int = 10,
  drops: Int = 1,
  first_id: Int = 0,
  next_id: Int = 9,
) -> Text {
  names = wraps.words().list()
  cues =
    List.filled_by(names.size, i => "\{\"id\":{first_id + i},\"wrap\":\"{names[i]}\"}").join(",")
  fields = "\"perch\":{perch},\"pull\":{pull},\"drops_made\":{drops},\"next_id\":{next_id}"
  "\{\"pages\":[[0,\{{fields},\"cues\":[{cues}]}]]}"
}

test "a saved winding is read back, unless it makes no sense" {
  set_time_limit(2m)
  tab = take_a_seat(promptbook: saved_act())
  expect listed(tab) == "Slipknot" and tab.is_visible("10° right")
  for nonsense in [
    saved_act(perch: 2000),
    saved_act(wraps: "arms ".repeat(7)),
    saved_act(wraps: "nose"),
    saved_act(pull: 71),
    saved_act(drops: -9),
  ] {
    tab.store(:local, "promptbook", nonsense)
    tab.reload()
    expect listed(tab) == "Arms Arms Waist" and tab.is_visible("Straight down")
  }
}

test "a drop that a drag has interrupted doesn't go on if another tab has rewound her" {
  set_time_limit(2m)
  (first, second) = (take_a_seat(), take_a_seat())
  first.click("Let go")
  drag_her_to(first, 300.0, 390.0)
  second.press("k")
  wait(400ms)
  expect first.is_visible("45° left")
  first.press("escape")
  expect first.is_visible("Let go") and listed(first) == "Knees Arms Arms Waist"
}

test "an act that's saved with a counter at its largest can still be wound and dropped" {
  set_time_limit(2m)
  text = each(saved_act(drops: 4_294_967_295), saved_act(next_id: Int.max_value()))
  tab = take_a_seat(promptbook: text)
  tab.click("Knees")
  expect listed(tab) == "Knees Slipknot"
  tab.click("Let go")
  wait(6s)
  expect tab.is_visible("She caught no roses, and stopped 4.65 m up, which is too high.")
}

test "with any saved number at an end of its range, every change can be made and is kept" {
  set_time_limit(3m)
  (least, most) = (Int.min_value(), Int.max_value())
  tab = take_a_seat()
  for text in [
    saved_act(pull: -70, drops: 4_294_967_294),
    saved_act(pull: 70, drops: 4_294_967_295),
    saved_act(first_id: most - 2, next_id: most - 1),
    saved_act(first_id: most - 1, next_id: most),
    saved_act(first_id: least, next_id: least + 1),
    saved_act(first_id: least, next_id: most),
  ] {
    tab.store(:local, "promptbook", text)
    tab.reload()
    for change in [Change.go, :wind_arms, :tie_a_hitch, :move_down, :pull, :go] {
      make(tab, change)
    }

    expect listed(tab) == "Arms Hitch Slipknot" and tab.is_visible("Hoist her up")
    tab.reload()
    make(tab, :unwind)
    expect listed(tab) == "Hitch Slipknot"
  }
}

test "Undo ends when Knees is wound here or in another tab, or another act is opened" {
  set_time_limit(2m)
  (tab, other) = (take_a_seat(), take_a_seat())
  for winder in [tab, other] {
    tab.click("Unwind all")
    expect tab.is_visible("Undo")
    for key in ["k", "u"] {
      winder.press(key)
      wait(200ms)
      expect not tab.is_visible("Undo")
    }

    tab.press("a")
  }

  tab.click("Unwind all")
  for act in [2, 1] { choose_act(tab, act) }
  expect not tab.is_visible("Undo")
}

type Event = wind | undo | unwind | unwind_all | pull | go | visit_act_two | reload

// Two tabs that have Act I open, and what Undo would bring back in each. Wraps are from the top.
data Model { wraps: List<Text>, undoes: List<List<Text>?> = [none, none] }

fn Model.rewind(edit self, wraps: [Text]) {
  if wraps != @wraps { self = Model { wraps } }
}

fn happen(tab: BrowserTab, who: Size, event: Event, edit model: Model) {
  before = copy model.wraps
  match event {
    :wind => {
      tab.press(["h", "s"][who])
      model.rewind([["Hitch", "Slipknot"][who]] + before)
    }
    :unwind => {
      tab.press("u")
      model.rewind(before[min(1, before.size)..])
    }
    :unwind_all => if not before.is_empty() {
      tab.click("Unwind all")
      model.rewind([])
      model.undoes[who] = before
    }
    :undo => if copy model.undoes[who] is some(wraps) {
      tab.click("Undo")
      model.rewind(wraps)
    }
    :pull => tab.press(".")
    :go => tab.press("g")
    :visit_act_two => {
      choose_act(tab, 2)
      tab.press("h")
      choose_act(tab, 1)
      model.undoes[who] = none
    }
    :reload => {
      tab.reload()
      model.undoes[who] = none
    }
  }
}

test "after any event in either tab, Undo is on offer just if it should be, and loses nothing" {
  set_time_limit(5m)
  tabs = [take_a_seat(), take_a_seat()]
  var model = Model { wraps: ["Arms", "Arms", "Waist"] }
  who = each(0, 1)
  for event in Event.all {
    for (by, step) in [
      (1, Event.wind),
      (0, Event.unwind_all),
      (who, event),
      (who, Event.unwind),
      (0, Event.undo),
    ] {
      happen(tabs[by], by, step, edit model)
      wait(200ms)
      for i, tab in tabs {
        expect listed(tab) == model.wraps.join(" ")
        expect tab.is_visible("Undo") == (model.undoes[i] is not none)
      }
    }
  }
}

test "a tab that hasn't yet heard of a newer winding doesn't overwrite it" {
  set_time_limit(2m)
  tab = take_a_seat()
  tab.click("Unwind all")
  tab.store(:local, "promptbook", saved_act(wraps: "knees"), is_heard: false)
  tab.click(each("Undo", "Let go"))
  expect listed(tab) == "Knees" and not tab.is_visible("Undo")
  tab.reload()
  expect listed(tab) == "Knees"
}
