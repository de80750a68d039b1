// The stars that the player has earned, which are saved in the browser.
import json { Json }
import ./acts { program }
import ./verdict { Stars }

// The key is an act's number, counting from 0.
pub data Progress { best: Map<Int, Stars> = Map() }
pub Progress is Json

pub fn Progress.stars_for(self, act: Int) -> Stars {
  claim if @best.has(act) { @best.get(act) == some(result) } else { result == 0 }

  @best.get(act) else 0
}

pub fn Progress.record(edit self, act: Int, stars: Stars) {
  // A worse drop never takes away a star, from this act or any other.
  claim every other: Int { @stars_for(other) >= old @stars_for(other) }
  claim @stars_for(act) == max(stars, old @stars_for(act))

  // No other act gains or loses by it.
  claim every other: Int { other == act or @stars_for(other) == old @stars_for(other) }

  if stars > @stars_for(act) { @best[act] = stars }
}

pub fn Progress.first_unwon(self, from: Size = 0) -> Size {
  claim result >= from and @stars_for(result) == 0
  claim every earlier in from..result { @stars_for(earlier) > 0 }

  var act = from
  while @stars_for(act) > 0 { act += 1 }
  act
}

// The acts of the program are always on offer. An encore is once it's won, or is the next to win.
spec fn is_on_offer(progress: Progress, act: Int) -> Bool {
  progress.stars_for(act) > 0 or every earlier in 8..act { progress.stars_for(earlier) > 0 }
}

pub fn Progress.encores_on_offer(self) -> List<Size> {
  claim every act: Size { result.has(act) == (act >= 8 and is_on_offer(self, act)) }
  claim every i in 1..result.size { result[i - 1] < result[i] }

  // No star is ever out of the player's reach.
  claim every act: Size {
    if @stars_for(act) > 0 { act < program.size or result.has(act) }
  }

  var encores = @best.keys().filter_map(act => Size.of(act))
  encores.retain(act => act >= program.size and @stars_for(act) > 0)
  encores.push(@first_unwon(from: program.size))
  encores.sort()
  encores.dedup()
  encores
}

// Where "Next act" leads.
pub fn Progress.act_after(self, act: Size) -> Size {
  claim is_on_offer(self, result)
  claim if act < Size.largest() and is_on_offer(self, act + 1) { result == act + 1 }

  first_unwon = @first_unwon(from: program.size)
  next = Size.of(act + 1) else return first_unwon
  if next < first_unwon or @stars_for(next) > 0 { next } else { first_unwon }
}

test "the first act that's still to be won is found, past any that were" {
  var progress = Progress {}
  for (act, stars) in [(0, 2), (1, 0), (2, 1), (3, 3)] { progress.record(act, stars) }
  expect progress.first_unwon() == 1 and progress.first_unwon(from: 2) == 4
}

test "a saved star that's out of turn is on offer, and one for no act at all is ignored" {
  var progress = Progress {}
  for act in [12, -1, 8, 3, Int.max_value(), 11] { progress.record(act, 1) }
  progress.best[14] = 0
  expect progress.encores_on_offer() == [8, 9, 11, 12]
  expect [7, 8, 11, 12, Size.largest()].map(act => progress.act_after(act)) == [8, 9, 12, 9, 9]
}
