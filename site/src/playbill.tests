import test_tabs { BrowserTab, css, role, wait }
import ./audience {
  are_inside, choose_act, finale_win, has_a_rose_at, laptop, listed, perform, phone, take_a_seat,
  triple_win, wind,
}
import ./rules/encore

with test_tabs

test "the first act opens partly wound, and says what its stars are for" {
  tab = take_a_seat()
  expect listed(tab) == "Arms Arms Waist"
  expect tab.texts(css(".goal")) == [
    "Catch both roses, and stop within 50 cm of the stage.",
    "Do it with The Windmill: cartwheel, cartwheel, cartwheel.",
    "Do it by a whisker: 15 cm or less.",
  ]
}

test "the best stars outlast a worse drop and a reload" {
  set_time_limit(2m)
  tab = take_a_seat()
  perform(tab, "Arms Arms Arms Arms Waist", -55)
  expect tab.is_visible("She caught both roses, and stopped 45 cm above the stage.")
  expect listed(tab, selector: ".star") == "★ ★ ☆"
  perform(tab, "", 0)
  expect listed(tab, selector: ".star") == "☆ ☆ ☆"
  tab.reload()
  expect tab.is_visible(role(:tab, "Act 1, 2 stars")) and tab.is_visible("The Slow Waltz")
}

test "following the prompter wins an act, and Next act moves on" {
  set_time_limit(2m)
  tab = take_a_seat()
  choose_act(tab, 4)
  tab.click(css("summary"))
  expect tab.is_visible(
    "Unwind all. Wind knees, arms, waist, knees, hitch, knees, waist, waist, knees. Then pull her 55° left."
  )
  perform(tab, "Knees Arms Waist Knees Hitch Knees Waist Waist Knees", -55)
  tab.click("Next act")
  expect tab.is_visible(role(:tab, "Act 4, 3 stars")) and tab.is_visible("Hold Your Breath")
  expect listed(tab) == "" and listed(tab, selector: ".prompt") == ""
}

// Does just what the prompter says, and nothing that he doesn't.
fn obey_the_prompter(tab: BrowserTab) {
  tab.click(css("summary"))
  for order in listed(tab, selector: ".prompt").split_text(". ") {
    if order == "Unwind all" {
      tab.click(order)
    } else if order.strip_prefix("Wind ") is some(wraps) {
      for wrap in wraps.split_text(", ") {
        button = role(:button, wrap[..1].upper_ascii() + wrap[1..])
        if tab.is_enabled(button) { tab.click(button) }
      }
    } else {
      (degrees, side) = (order.strip_prefix("Then pull her ") else panic("{order}")).cut_text("° ")
      tab.type("Pull", if side == "left." { "-{degrees}" } else { degrees })
    }
  }
}

test "a newcomer who does just what the prompter says wins the first act" {
  tab = take_a_seat()
  obey_the_prompter(tab)
  tab.click("Let go")
  wait(8s)
  expect listed(tab, selector: ".review h2") == "Bravissima!"
}

// The rules' tests show that each answer wins three stars.
test "in every act, whatever she has on, the prompter's words lead to the act's answer" {
  set_time_limit(3m)
  tab = take_a_seat()
  for number in 0..=8 {
    tab.click(
      role(:tab, if number < 8 { "Act {number + 1}, 0 stars" } else { "Encore 1, 0 stars" })
    )
    for key in ["h", "k", "."] { tab.press(key) }
    obey_the_prompter(tab)
    answer = encore.act_numbered(number).answer
    expect listed(tab) == answer.moves.map(wrap => wrap.title).join(" ")
    expect tab.value("Pull") == "{answer.pull}"
  }
}

test "saved stars are read back, unless they make no sense" {
  tab = take_a_seat(progress: `{"best":[[0,2]]}`)
  expect tab.is_visible(role(:tab, "Act 1, 2 stars")) and tab.is_visible("The Slow Waltz")
  for nonsense in [`{"best":[[0,9]]}`, `{"best":[[0,1],[0,2]]}`, `{"best":{"0":9}}`] {
    tab.store(:local, "progress", nonsense)
    tab.reload()
    expect tab.is_visible(role(:tab, "Act 1, 0 stars")) and tab.is_visible("First Steps")
  }
}

test "the page opens at the first act that isn't won, and one bad act's stars spoil them all" {
  tab = take_a_seat(progress: `{"best":[[0,2],[1,3]]}`)
  expect listed(tab, selector: ".act h2") == "Last On, First Off"
  tab.store(:local, "progress", `{"best":[[0,2],[1,9]]}`)
  tab.reload()
  expect listed(tab, selector: ".act h2") == "First Steps"
  expect tab.is_visible(role(:tab, "Act 1, 0 stars"))
  expect tab.is_visible(role(:tab, "Act 2, 0 stars"))
}

test "winning the finale leads to the first encore, with no others to choose from yet" {
  set_time_limit(2m)
  tab = take_a_seat()
  choose_act(tab, 8)
  perform(tab, finale_win, 65)
  tab.click("Next act")
  expect listed(tab, selector: ".act h2") == "Encore 1"
  expect tab.texts(css(".goal"))[..2] == [
    "Catch all 4 roses, and stop within 50 cm of the stage.",
    "Do it with The Boomerang: cartwheel, reversal, cartwheel.",
  ]
  expect listed(tab) == "" and tab.count("Choose an encore") == 0
}

test "winning an encore leads to another" {
  set_time_limit(2m)
  tab = take_a_seat()
  tab.click(role(:tab, "Encore 1, 0 stars"))
  answer = encore.act_numbered(8).answer
  perform(tab, answer.moves.reversed().map(wrap => wrap.title).join(" "), answer.pull)
  expect tab.is_visible(role(:tab, "Encore 1, 3 stars"))
  tab.click("Next act")
  expect tab.is_visible(role(:heading, "Encore 2"))
  choose_act(tab, 1)
  expect tab.is_visible(role(:tab, "Encore 2, 0 stars"))
}

test "stars that are won in two tabs at once are all kept" {
  set_time_limit(3m)
  (first, second) = (take_a_seat(), take_a_seat())
  wind(first, triple_win)
  first.type("Pull", "-50")
  choose_act(second, 3)
  wind(second, "Waist Waist Waist Knees Arms Arms Arms")
  second.type("Pull", "-55")
  for tab in [first, second] { tab.click("Let go") }
  wait(8s)
  first.reload()
  expect first.is_visible(role(:tab, "Act 1, 3 stars"))
    and first.is_visible(role(:tab, "Act 3, 3 stars"))
}

test "a success with no showpiece and no whisker gets one star" {
  tab = take_a_seat()
  perform(tab, "Arms Arms Waist Arms Arms", -55)
  expect tab.is_visible("Brava!") and tab.count(css(".stars .earned")) == 1
  expect listed(tab, selector: ".star") == "★ ☆ ☆"
}

test "a whisker earns its star without the showpiece" {
  tab = take_a_seat()
  perform(tab, "Arms Waist Arms Arms Waist Arms", -50)
  expect tab.is_visible("Brava! Brava!") and tab.count(css(".stars .earned")) == 2
  expect listed(tab, selector: ".star") == "★ ☆ ★" and tab.is_visible(role(:tab, "Act 1, 2 stars"))
}

test "a crash wins nothing, even with every rose and the showpiece" {
  tab = take_a_seat()
  perform(tab, "Arms Arms Waist Arms Arms Arms Waist", -50)
  expect tab.is_visible("She caught both roses, and hit the stage.")
  expect listed(tab, selector: ".showpiece") == "The Windmill"
  expect tab.is_visible("Clonk!")
    and tab.is_visible("Is there a carpenter in the house? But what a triple cartwheel!")
  expect listed(tab, selector: ".star") == "☆ ☆ ☆" and not tab.is_visible("Next act")
  tab.reload()
  expect tab.is_visible(role(:tab, "Act 1, 0 stars")) and tab.is_visible("First Steps")
}

test "the page deals the first encore as it's recorded" {
  tab = take_a_seat()
  tab.click(role(:tab, "Encore 1, 0 stars"))
  tab.click(css("summary"))
  wait(1s)
  expect tab.texts(css(".goal"))[1] == "Do it with The Boomerang: cartwheel, reversal, cartwheel."
  expect has_a_rose_at(tab, 456.0, 389.0) and has_a_rose_at(tab, 230.0, 684.0)
  expect listed(tab, selector: ".prompt")
    == "Unwind all. Wind waist, knees, arms, hitch, arms, arms, knees. Then pull her 50° right."
}

fn with_stars_for(acts: [Int]) -> BrowserTab {
  best = acts.map(act => "[{act},{1 + act.floor_mod(3)}]").join(",")
  take_a_seat(progress: "\{\"best\":[{best}]}")
}

fn encores_on_offer(tab: BrowserTab) -> List<Text> {
  tab.click("Choose an encore")
  offered = tab.texts(css("[role=menuitemradio] .sr-only"))
  tab.press("escape")
  offered
}

fn choose_encore(tab: BrowserTab, name: Str) {
  tab.click("Choose an encore")
  tab.click(role(:menuitemradio, name))
}

test "a won encore can be opened again, as it was wound, and played for more stars" {
  set_time_limit(2m)
  tab = take_a_seat()
  tab.click(role(:tab, "Encore 1, 0 stars"))
  perform(tab, "Arms Knees Hitch Arms Arms Knees", 50)
  expect tab.is_visible(role(:img, "1 of 3 stars"))
    and tab.is_visible("Voilà! What a double cartwheel!")
  tab.click("Next act")
  tab.reload()
  expect encores_on_offer(tab) == ["Encore 1, 1 star", "Encore 2, 0 stars"]
  choose_encore(tab, "Encore 1, 1 star")
  expect listed(tab) == "Knees Arms Arms Hitch Knees Arms" and tab.is_visible("50° right")
  perform(tab, "Waist Knees Arms Hitch Arms Arms Knees", 50)
  expect tab.is_visible(role(:tab, "Encore 1, 3 stars"))
  expect encores_on_offer(tab) == ["Encore 1, 3 stars", "Encore 2, 0 stars"]
}

test "200 won encores are all on offer with the next, and crowd nothing out" {
  set_time_limit(2m)
  tab = with_stars_for(List.filled_by(200, i => 8 + i))
  tab.resize(1280, 800)
  expect tab.count(role(:tab)) == 9 and tab.count(css(".goals li")) == 3
  expect are_inside(tab, role(:tab), laptop) and are_inside(tab, css(".goals li"), laptop)
  offered = encores_on_offer(tab)
  expect offered.size == 201 and offered.last() == "Encore 201, 0 stars"
  tab.resize(390, 800)
  for (number, stars) in [(1, "3 stars"), (100, "3 stars"), (201, "0 stars")] {
    choose_encore(tab, "Encore {number}, {stars}")
    expect listed(tab, selector: ".act h2") == "Encore {number}"
    expect not tab.overflows_horizontally(css("html"))
  }

  tab.click("Choose an encore")
  tab.press("end")
  expect are_inside(tab, role(:menu), phone)
  expect are_inside(tab, role(:menuitemradio, "Encore 201, 0 stars"), phone)
}

test "an encore can be chosen from the keyboard, and only then do the letters wind her" {
  set_time_limit(2m)
  tab = with_stars_for(List.filled_by(200, i => 8 + i))
  tab.press_in(role(:tab, "Act 1, 0 stars"), "tab")
  expect tab.is_focused("Choose an encore")
  for (keys, title) in [
    ("end up", "Encore 200"),
    ("home down", "Encore 2"),
    ("e n c o r e space 1 0 0", "Encore 100"),
    ("end", "Encore 201"),
    ("a end", "Encore 201"),
  ] {
    for key in "enter {keys} enter".words() { tab.press(key) }
    expect listed(tab, selector: ".act h2") == title and listed(tab) == ""
    wait(2s)
  }

  tab.press("a")
  expect listed(tab) == "Arms"
}

test "whatever acts the saved stars are for, each encore that's offered can be played" {
  set_time_limit(2m)
  tab = with_stars_for([Int.min_value(), -1, 9, Size.largest(), Int.max_value()])
  offered = encores_on_offer(tab)
  expect offered == ["Encore 1, 0 stars", "Encore 2, 1 star", "Encore 72057594037927929, 2 stars"]
  choose_encore(tab, offered[2])
  answer = encore.act_numbered(Size.largest()).answer
  perform(tab, answer.moves.reversed().map(wrap => wrap.title).join(" "), answer.pull)
  tab.click("Next act")
  expect listed(tab, selector: ".act h2") == "Encore 1"
}
