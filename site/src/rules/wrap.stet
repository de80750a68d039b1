// The five things that can be done with the ribbon. Each is called a wrap.
import json { Json }

// `length` is the ribbon that a wrap takes, in millimeters, and `pace` is how fast it runs off her,
// in millimeters a second. The first three go right round her, so each is one turn.
pub table Wrap | title: Str | length: Int | pace: Int | is_turn: Bool {
  arms         | "Arms"     | 1200        | 1680      | true
  knees        | "Knees"    | 700         | 1200      | true
  waist        | "Waist"    | 400         | 840       | true
  hitch        | "Hitch"    | 200         | 1440      | false
  knot         | "Slipknot" | 300         | 1800      | false
}

pub Wrap is Json

// A wider wrap lets her fall faster, and a narrower one makes more turns in a second.
claim every wide: Wrap {
  every narrow: Wrap {
    if wide.is_turn and narrow.is_turn and wide.length > narrow.length {
      wide.pace > narrow.pace and narrow.pace * wide.length > wide.pace * narrow.length
    }
  }
}

pub fn length_of(wraps: [Wrap]) -> Int { wraps.sum(wrap => wrap.length) }
