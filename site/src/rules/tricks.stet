// The names that the announcer gives to what she has done. They're read from the wraps that have
// come right off her, and never from the ones that were only wound.
import ./drop { Drop }
import ./ribbon { Ribbon }
import ./wrap { Wrap }

// The same wrap, several times running. She's going backward after an odd number of hitches.
pub data Trick { wrap: Wrap, count: Size, is_backward: Bool }

spec fn spelled_out(tricks: [Trick]) -> [Wrap] {
  tricks.flat_map(trick => range_list(0, trick.count).map(_ => trick.wrap))
}

spec fn has_odd_hitches(wraps: [Wrap]) -> Bool { wraps.count(wrap => wrap == :hitch) % 2 == 1 }

pub fn completed(ribbon: Ribbon) -> List<Trick> {
  // The tricks are exactly what came off her, in order, with nothing added or left out.
  claim spelled_out(result) == ribbon.came_off

  // A double is never called as two singles, and no trick is made of nothing.
  claim every i in 1..result.size { result[i - 1].wrap != result[i].wrap }
  claim every trick in result { trick.count >= 1 }

  // A trick is backward just when an odd number of hitches came off before it.
  claim every i in 0..result.size {
    result[i].is_backward == has_odd_hitches(spelled_out(result[..i]))
  }

  var tricks = List<Trick>()
  var is_backward = false
  for at, wrap in ribbon.came_off {
    invariant spelled_out(tricks) == ribbon.came_off[..at]
    invariant is_backward == has_odd_hitches(ribbon.came_off[..at])
    invariant every i in 0..tricks.size {
      tricks[i].is_backward == has_odd_hitches(spelled_out(tricks[..i]))
    }

    if tricks.last()?.wrap == some(wrap) {
      tricks[tricks.size - 1].count += 1
    } else {
      tricks.push(Trick { wrap, count: 1, is_backward })
    }

    if wrap == :hitch { is_backward = not is_backward }
  }

  tricks
}

pub table move_name(wrap: Wrap) -> Str {
  :arms  => "cartwheel"
  :knees => "somersault"
  :waist => "twirl"
  :hitch => "reversal"
  :knot  => "pause"
}

pub fn Trick.title(self) -> Text {
  // A turn is called "back" just when it's backward, and a reversal or a pause never is.
  spec back = if @is_backward and @wrap is :arms | :knees | :waist { "back " } else { "" }
  claim result.lower_ascii() == "{multiple(@count)}{back}{move_name(@wrap)}"

  direction = if @is_backward and @wrap.is_turn { "back " } else { "" }
  words = "{multiple(@count)}{direction}{move_name(@wrap)}"
  words[..1].upper_ascii() + words[1..]
}

fn multiple(count: Size) -> Text {
  match count {
    1 => ""
    2 => "double "
    3 => "triple "
    4 => "quadruple "
    5 => "quintuple "
    else => "{count}-fold "
  }
}

spec fn is_a_run(trick: Trick) -> Bool {
  trick.wrap is :arms | :knees | :waist and trick.count >= 2
}

// It's the longest run, and the last of those that tie, which is the lowest in the player's list.
spec fn is_the_best(winner: Trick, tricks: [Trick]) -> Bool {
  is_a_run(winner) and any at in 0..tricks.size {
    tricks[at] == winner and every i, rival in tricks {
      not is_a_run(rival) or rival.count < winner.count or (rival.count == winner.count and i <= at)
    }
  }
}

spec fn begins_at(start: Int, trick: Trick, wraps: [Wrap]) -> Bool {
  0 <= start <= wraps.size - trick.count
    and every i in start..start + trick.count { wraps[i] == trick.wrap }
}

// A trick's wraps begin where those of the earlier tricks end.
proof fn follows_those_before(tricks: [Trick], at: Int) {
  require 0 <= at < tricks.size
  claim begins_at(spelled_out(tricks[..at]).size, tricks[at], spelled_out(tricks))
}

// The trick that the announcer ends on.
pub fn best(ribbon: Ribbon) -> Trick? {
  claim (result is none) == every trick in completed(ribbon) { not is_a_run(trick) }
  claim if result is some(winner) { is_the_best(winner, completed(ribbon)) }

  // She really did all of those turns, one after another, even if a crash left wraps on her.
  claim if result is some(winner) {
    any start: Int { begins_at(start, winner, ribbon.came_off) }
  }

  done = completed(ribbon)
  var longest: Trick? = none
  for at, trick in done {
    proof follows_those_before(done, at)
    if trick.wrap.is_turn and trick.count >= (longest?.count else 2) { longest = trick }
  }

  longest
}

// A famous run of moves, which the crowd may ask for.
pub table Showpiece | title: Str           | moves: List<Wrap> {
  windmill          | "The Windmill"       | [:arms, :arms, :arms]
  spinning_top      | "The Spinning Top"   | [:waist, :waist, :waist, :waist]
  barrel            | "The Barrel"         | [:knees, :knees, :knees]
  funnel            | "The Funnel"         | [:arms, :knees, :waist]
  blossom           | "The Blossom"        | [:waist, :knees, :arms]
  switchback        | "The Switchback"     | [:knees, :hitch, :knees]
  boomerang         | "The Boomerang"      | [:arms, :hitch, :arms]
  hummingbird       | "The Hummingbird"    | [:waist, :knot, :waist]
  second_thought    | "The Second Thought" | [:knees, :knot, :hitch, :waist]
}

pub fn Showpiece.was_completed(self, ribbon: Ribbon) -> Bool {
  claim result == any end in @moves.size..=ribbon.came_off.size {
    ribbon.came_off[end - @moves.size..end] == @moves
  }

  for end in 0..=ribbon.came_off.size {
    if ends_with(ribbon.came_off[..end], @moves) { return true }
  }

  false
}

fn ends_with(wraps: [Wrap], ending: [Wrap]) -> Bool {
  wraps.size >= ending.size and wraps[wraps.size - ending.size..] == ending
}

pub fn showpieces(ribbon: Ribbon) -> List<Showpiece> {
  claim every piece: Showpiece { result.has(piece) == piece.was_completed(ribbon) }

  Showpiece.all.filter(piece => piece.was_completed(ribbon))
}

// The trick that ends with the wrap that last came off.
fn latest_trick(ribbon: Ribbon) -> Trick? {
  spec off = ribbon.came_off
  claim (result is none) == off.is_empty()

  // It's the whole run of like wraps that has just come off, and no more.
  claim if result is some(trick) {
    start = off.size - trick.count
    0 <= start < off.size
      and every i in start..off.size { off[i] == trick.wrap }
      and (start == 0 or off[start - 1] != trick.wrap)
      and trick.is_backward == has_odd_hitches(off[..start])
  }

  completed(ribbon).last()
}

// The showpiece that was finished by the wrap that last came off.
fn latest_showpiece(ribbon: Ribbon) -> Showpiece? {
  spec off = ribbon.came_off
  claim every piece: Showpiece {
    (result == some(piece))
      == (piece.moves.size <= off.size and off[off.size - piece.moves.size..] == piece.moves)
  }

  Showpiece.all.first_where(piece => ends_with(ribbon.came_off, piece.moves))
}

// What the announcer is saying now, which is about the wrap that last came off.
pub fn latest_call(ribbon: Ribbon) -> Text? {
  claim (result is none) == ribbon.came_off.is_empty()

  // He names the trick and the showpiece that she has just finished, and says nothing else.
  claim if latest_trick(ribbon) is some(trick) {
    match latest_showpiece(ribbon) {
      some(piece) => result == "{trick.title()}! {piece.title}!"
      none => result == "{trick.title()}!"
    }
  }

  trick = try latest_trick(ribbon)
  if latest_showpiece(ribbon) is some(piece) { return "{trick.title()}! {piece.title}!" }

  "{trick.title()}!"
}

// What's still on her, however much of it has run out, can't affect a word that he says.
pub proof fn calls_ignore_what_is_still_on(one: Ribbon, other: Ribbon) {
  require one.came_off == other.came_off
  claim latest_call(one) == latest_call(other)
}

// He calls a turn "back" just when she's spinning the other way from how she set off.
pub proof fn back_is_against_her_first_spin(drop: Drop) {
  claim if latest_trick(drop.ribbon) is some(trick) and trick.wrap.is_turn {
    trick.is_backward == (drop.is_clockwise() != (drop.pull <= 0))
  }
}
