// How the page puts things into words.
import ./rules/acts { Routine }
import ./rules/drop { Drop, Pull, ticks_a_second }
import ./rules/misses { Miss }
import ./rules/ribbon { Ribbon }
import ./rules/tricks { Showpiece, Trick }
import ./rules/verdict { Landing, Verdict, judge }

pub fn distance(millimeters: Int) -> Text {
  cm = (millimeters + 5) / 10
  if cm < 100 { "{cm} cm" } else { "{cm / 100}.{(cm % 100).zero_pad(2)} m" }
}

expect [0, 50, 994, 995, 1050, 10_000].map(distance)
  == ["0 cm", "5 cm", "99 cm", "1.00 m", "1.05 m", "10.00 m"]

// To the nearest hundredth of a second, with halves going up.
pub fn time(ticks: Size) -> Text {
  hundredths = (ticks * 100 + ticks_a_second / 2) / ticks_a_second
  "{hundredths / 100}.{(hundredths % 100).zero_pad(2)} s"
}

expect [0, 1, 3, 4, 9, 119, 120, 339, 1206].map(ticks => time(ticks))
  == ["0.00 s", "0.01 s", "0.03 s", "0.03 s", "0.08 s", "0.99 s", "1.00 s", "2.83 s", "10.05 s"]

pub fn pull(degrees: Pull) -> Text {
  if degrees == 0 { return "Straight down" }
  "{degrees.abs()}° {if degrees < 0 { "left" } else { "right" }}"
}

pub fn forecast(landing: Landing, is_over: Bool) -> Text {
  (stop, hit) = if is_over { ("She stopped", "She hit") } else { ("She'll stop", "She'll hit") }
  match landing {
    :too_high(gap) => "{stop} {distance(gap)} up. Wind more."
    :just_above(gap) => "{stop} {distance(gap)} above the stage."
    :on_the_stage => "Too much! {hit} the stage."
  }
}

pub fn announcement(drop: Drop, showpiece: Showpiece, is_let_go: Bool) -> Text {
  // While she's in the air he calls what has come off, and before that he names no trick.
  spec is_in_the_air = drop.ticks > 0 and drop.phase is :unrolling | :paused(_) | :settling(_)
  claim if is_in_the_air and not drop.ribbon.came_off.is_empty() {
    tricks.latest_call(drop.ribbon) == result
  } else if not drop.is_over() {
    [
      "But first, we must wind the ribbon.",
      "Drag her to one side, and let go!",
      "Silence, please…",
      "And she's away!",
    ].has(result)
  }

  // He cheers just when she has earned a star, so he never disagrees with the review.
  spec is_a_win = judge(drop, showpiece) is some(verdict) and verdict.stars() > 0
  claim result.starts_with("Voilà!") == is_a_win

  // When it's over he adds her best trick, if she has one, and nothing else.
  spec best = tricks.best(drop.ribbon)
  spec cheer = if best is some(trick) { " What {with_article(trick)}!" } else { "" }
  spec comfort = if best is some(trick) { " But what {with_article(trick)}!" } else { "" }
  claim if is_a_win { result == "Voilà!{cheer}" }
  claim if drop.phase == :at_rest and not is_a_win { result == "Once more, from the top!{comfort}" }
  claim if drop.phase == :fallen { result == "Is there a carpenter in the house?{comfort}" }

  // At the release he always asks for silence, even with no pull or no wraps.
  claim if is_let_go and drop.ticks == 0 and not drop.is_over() { result == "Silence, please…" }

  if judge(drop, showpiece) is some(verdict) { return last_word(verdict, tricks.best(drop.ribbon)) }
  if drop.ticks > 0 {
    return tricks.latest_call(drop.ribbon) else "And she's away!"
  }

  if is_let_go { return "Silence, please…" }
  if drop.ribbon.wound() == 0 { return "But first, we must wind the ribbon." }
  if drop.pull == 0 { "Drag her to one side, and let go!" } else { "Silence, please…" }
}

fn last_word(verdict: Verdict, best: Trick?) -> Text {
  (line, lead_in) = match verdict.landing {
    :on_the_stage => ("Is there a carpenter in the house?", "But what")
    _ if verdict.is_a_success() => ("Voilà!", "What")
    else => ("Once more, from the top!", "But what")
  }

  trick = best else return line
  "{line} {lead_in} {with_article(trick)}!"
}

// The next count that's spoken with a vowel first is 80, and the ribbon is too short for that.
fn with_article(trick: Trick) -> Text {
  article = if trick.count is 8 | 11 | 18 { "an" } else { "a" }
  "{article} {trick.title().lower_ascii()}"
}

expect [2, 6, 8, 11, 12, 18].map(count => with_article(Trick {
  wrap: :waist,
  count,
  is_backward: false,
}))
  == [
    "a double twirl", "a 6-fold twirl", "an 8-fold twirl", "an 11-fold twirl", "a 12-fold twirl",
    "an 18-fold twirl",
  ]

pub fn headline(verdict: Verdict) -> Text {
  if verdict.landing == :on_the_stage { return "Clonk!" }
  ["Not quite", "Brava!", "Brava! Brava!", "Bravissima!"][verdict.stars()]
}

pub fn all_roses(count: Size) -> Text {
  if count == 2 { "both roses" } else { "all {count} roses" }
}

pub fn summary(verdict: Verdict, rose_count: Size) -> Text {
  caught = rose_count - verdict.roses_missed
  roses = match caught {
    0 => "no roses"
    _ if caught == rose_count => all_roses(rose_count)
    else => "{caught} of {rose_count} roses"
  }

  ending = match verdict.landing {
    :too_high(gap) => "stopped {distance(gap)} up, which is too high"
    :just_above(gap) => "stopped {distance(gap)} above the stage"
    :on_the_stage => "hit the stage"
  }

  "She caught {roses}, and {ending}."
}

pub fn shortfall(miss: Miss) -> Text { distance(miss.centimeters * 10) }

// These take the ribbon as it was at the note's moment.
pub fn miss_note(miss: Miss, ribbon: Ribbon) -> Text {
  "Rose {miss.number}: missed by {shortfall(miss)}, {whereabouts(ribbon)}"
}

pub fn crash_note(ribbon: Ribbon) -> Text { "Hit the stage {whereabouts(ribbon)}" }

fn whereabouts(ribbon: Ribbon) -> Text {
  // It names the first wrap that isn't yet off, counting from the top of the list.
  spec off = ribbon.came_off.size
  spec all = ribbon.went_on.size
  claim if off == all { result == "on her last swing" }
  claim if off < all {
    result == "on wrap {off + 1} ({ribbon.went_on[all - 1 - off].title})"
  }

  wrap = ribbon.outermost() else return "on her last swing"
  "on wrap {ribbon.came_off.size + 1} ({wrap.title})"
}

pub fn prompt(answer: Routine) -> Text {
  wraps = answer.moves.reversed().map(wrap => wrap.title.lower_ascii())
  "Unwind all. Wind {wraps.join(", ")}. Then pull her {pull(answer.pull)}."
}
