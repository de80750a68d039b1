// What the music box plays. A routine goes up the scale as it's wound, and back down as she falls.
import ./drop { Drop }
import ./verdict { Stars }
import ./wrap { Wrap }

// The pitch is in semitones above middle C, and the delay is in seconds.
pub data Note { pitch: Int, delay: F64 = 0.0 }

// `layer` is how many wraps are underneath this one.
pub fn of_wrap(wrap: Wrap, layer: Size) -> List<Note> {
  pitch = [0, 2, 4, 7, 9][layer % 5] + 12 * (layer / 5 % 2)
  match wrap {
    :arms => together([pitch - 12, pitch])
    :knees => together([pitch])
    :waist => run([pitch, pitch + 12], 0.06)
    :hitch => run([pitch + 7, pitch + 1, pitch], 0.05)
    :knot => together([pitch - 5, pitch - 3])
  }
}

pub fn between(before: Drop, after: Drop) -> List<Note> {
  var notes = List<Note>()
  for i in before.ribbon.came_off.size..after.ribbon.came_off.size {
    notes += of_wrap(after.ribbon.came_off[i], after.ribbon.went_on.size - 1 - i)
  }

  if after.roses_caught() > before.roses_caught() { notes += run([24, 28, 31, 36], 0.045) }
  if after.phase == :fallen and before.phase != :fallen { notes += run([-17, -18, -23, -24], 0.07) }
  notes
}

pub fn fanfare(stars: Stars) -> List<Note> {
  if stars == 0 { return [] }
  run([0, 4, 7, 12, 7, 12, 16, 19, 16, 24][..1 + stars * 3], 0.11)
}

fn together(pitches: [Int]) -> List<Note> { run(pitches, 0.0) }

fn run(pitches: [Int], spacing: F64) -> List<Note> {
  List.filled_by(pitches.size, i => Note { pitch: pitches[i], delay: F64(i) * spacing })
}
