// The stars that the player has earned, which are saved in the browser.
import json { Json }
import ./verdict { Stars }

// The key is an act's number, counting from 0.
pub data Progress { best: Map<Int, Stars> = Map() }
pub Progress is Json

pub fn Progress.stars_for(self, act: Int) -> Stars {
  claim if @best.has(act) { @best.get(act) == some(result) } else { result == 0 }

  @best.get(act) else 0
}

pub fn Progress.record(edit self, act: Int, stars: Stars) {
  // A worse drop never takes away a star, from this act or any other.
  claim every other: Int { @stars_for(other) >= old @stars_for(other) }
  claim @stars_for(act) == max(stars, old @stars_for(act))

  // No other act gains or loses by it.
  claim every other: Int { other == act or @stars_for(other) == old @stars_for(other) }

  if stars > @stars_for(act) { @best[act] = stars }
}

pub fn Progress.first_unwon(self, from: Size = 0) -> Size {
  claim result >= from and @stars_for(result) == 0
  claim every earlier in from..result { @stars_for(earlier) > 0 }

  var act = from
  while @stars_for(act) > 0 { act += 1 }
  act
}

test "the first act that's still to be won is found, past any that were" {
  var progress = Progress {}
  for (act, stars) in [(0, 2), (1, 0), (2, 1), (3, 3)] { progress.record(act, stars) }
  expect progress.first_unwon() == 1 and progress.first_unwon(from: 2) == 4
}
