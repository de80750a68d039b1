// What the player has set up for one act. Changing a wrap in the middle means winding her again
// from the start, so the Ribbon is always made afresh from this list.
import ./drop { Pull }
import ./ribbon { Perch, Ribbon, ribbon_length }
import ./wrap { Wrap }

// The id lets a row keep its focus as it's moved.
pub data Cue { key id: Int, wrap: Wrap }

pub type Rehearsal {
  pub readonly perch: Perch,
  // These are in the order that they go on.
  pub readonly cues: List<Cue> = [],
  pub pull: Pull = 0,
  pub drops_made: Int = 0,
  next_id: Int = 0,
}
  // The list never asks for more ribbon than there is.
  claim @perch + @cues.sum(cue => cue.wrap.length) <= ribbon_length

pub fn Rehearsal.new(perch: Perch) -> Rehearsal { Rehearsal { perch } }

pub fn Rehearsal.ribbon(self) -> Ribbon {
  claim result.went_on == @cues.map(cue => cue.wrap)

  Ribbon.wound_with(@perch, @cues.map(cue => cue.wrap))
}

// How much of her path the chalk line shows. It's two seconds at first, and each drop adds to it.
pub fn Rehearsal.known_ticks(self) -> Int { 240 + 150 * @drops_made }

pub fn Rehearsal.has_room_for(self, wrap: Wrap) -> Bool {
  @perch + @cues.sum(cue => cue.wrap.length) + wrap.length <= ribbon_length
}

pub fn Rehearsal.wind(edit self, wrap: Wrap) {
  if not @has_room_for(wrap) { return }
  @cues.push(Cue { id: @next_id, wrap })
  @next_id += 1
}

pub fn Rehearsal.remove(edit self, id: Int) {
  index = @cues.find_where(cue => cue.id == id) else return
  _ = @cues.remove(index)
}

pub fn Rehearsal.clear(edit self) { @cues.clear() }

// Moves a wrap so that `depth` others come off before it.
pub fn Rehearsal.move(edit self, id: Int, depth: Size) {
  claim is_permutation(@cues, old @cues)

  index = @cues.find_where(cue => cue.id == id) else return
  cue = @cues.remove(index)
  @cues.insert(max(@cues.size - depth, 0), cue)
}

test "a wrap can be moved to any depth, or taken out" {
  var rehearsal = Rehearsal(2000)
  for wrap in [Wrap.arms, Wrap.knees, Wrap.waist] { rehearsal.wind(wrap) }
  rehearsal.move(0, 0)
  expect rehearsal.ribbon().went_on == [Wrap.knees, Wrap.waist, Wrap.arms]
  rehearsal.move(2, 2)
  expect rehearsal.ribbon().went_on == [Wrap.waist, Wrap.knees, Wrap.arms]
  rehearsal.remove(1)
  rehearsal.remove(1)
  expect rehearsal.ribbon().went_on == [Wrap.waist, Wrap.arms]
}
