// After the last act there are as many encores as the player likes. Each is made up from its
// number, so it's the same for everyone.
import random
import ./acts { Act, Routine, Scene, program }
import ./drop { Pull }
import ./ribbon { Perch }
import ./theater { headroom, rigging }
import ./tricks { Showpiece }
import ./vector { Vector }
import ./verdict { whisker }
import ./wrap { Wrap, length_of }

const perch: Perch = 2200

// Acts are numbered from 0, and the encores carry on from the last of the program.
pub fn act_numbered(number: Size) -> Act {
  if number < program.size { program[number] } else { encore(number - program.size + 1) }
}

fn encore(number: Size) -> Act {
  var chance = random.new(number)
  showpiece = Showpiece.all[chance.below(Showpiece.all.size)]
  rose_count = 3 + number % 3
  loop {
    answer = improvise(showpiece, edit chance) else continue
    roses = answer.places_at(
      List.filled_by(rose_count, i => 18 + (i * 74 + chance.below(60)) / rose_count)
    )
    if not are_well_placed(roses) { continue }
    return Act {
      title: "Encore {number}",
      advice: "They won't go home! The stagehands have hung more roses.",
      scene: Scene.all[number % Scene.all.size],
      showpiece,
      answer,
      roses,
    }
  }
}

// Puts other wraps round the showpiece. It's none if they overshoot the three-star landing.
fn improvise(showpiece: Showpiece, edit chance: random.Rng) -> Routine? {
  var before = List<Wrap>(), after = List<Wrap>()
  var gap = headroom - perch - length_of(showpiece.moves)
  while gap > whisker {
    wrap = Wrap.all[chance.below(Wrap.all.size)]
    if chance.below(2) == 0 { before.push(wrap) } else { after.push(wrap) }
    gap -= wrap.length
  }

  moves = before + showpiece.moves + after
  if gap <= 0 or moves.size > 11 { return none }
  side = if chance.below(2) == 0 { -1 } else { 1 }
  Routine { perch, pull: try Pull.of(side * (40 + 5 * chance.below(6))), moves }
}

// Each is clear of the curtains, the floor, her perch and the others, and one is well off center.
fn are_well_placed(roses: [Vector]) -> Bool {
  roses.any(rose => (rose.x - rigging.x).abs() > 200.0) and roses.all(rose => {
    is_in_view =
      (rose.x - rigging.x).abs() < 400.0 and rose.y < 760.0 and rose.distance_to(rigging) > 320.0
    is_in_view and roses.count(other => other.distance_to(rose) < 130.0) == 1
  })
}
