// What the player has set up for one act. Changing a wrap in the middle means winding her again
// from the start, so the Ribbon is always made afresh from this list.
import json { Json }
import ./drop { Drop, Pull, most_ticks }
import ./ribbon { Perch, Ribbon, ribbon_length }
import ./tricks { Showpiece }
import ./vector { Vector }
import ./verdict { judge, landing_of }
import ./wrap { Wrap }

// The id lets a row keep its focus as it's moved.
pub data Cue { key id: Int, wrap: Wrap }
pub Cue is Json

pub type Rehearsal {
  pub readonly perch: Perch,
  // These are in the order that they go on.
  pub readonly cues: List<Cue> = [],
  pub pull: Pull = 0,
  pub readonly drops_made: u32 = 0,
  next_id: Int = 0,
}
  // The list never asks for more ribbon than there is.
  claim @perch + @cues.sum(cue => cue.wrap.length) <= ribbon_length
  // No two wraps share an id, so moving or removing one never touches another.
  // allow(slow-guard): the ribbon has room for fewer than 50 wraps.
  claim every later in 0..@cues.size {
    every earlier in 0..later { @cues[earlier].id != @cues[later].id }
  }
  claim every cue in @cues { cue.id < @next_id }

// Any value that keeps those claims may have been saved, so no method may panic on one.
pub Rehearsal is Json

spec fn all_but(id: Int, cues: [Cue]) -> [Cue] { cues.filter(cue => cue.id != id) }

pub fn Rehearsal.new(perch: Perch) -> Rehearsal {
  claim result.perch == perch and result.cues.is_empty()

  Rehearsal { perch }
}

pub fn Rehearsal.ribbon(self) -> Ribbon {
  claim never panics
  claim result.went_on == @cues.map(cue => cue.wrap)
  claim result.perch == @perch and result.above == @perch and result.came_off.is_empty()

  Ribbon.wound_with(@perch, @cues.map(cue => cue.wrap))
}

pub fn Rehearsal.pulled_to(self, pull: Pull) -> Rehearsal { Rehearsal { ..self, pull } }

// She's wound, pulled aside and waiting to be let go.
pub fn Rehearsal.drop(self, roses: [Vector]) -> Drop { Drop(@ribbon(), @pull, roses: roses) }

// From the player's list to the end of the drop.
pub proof fn goes_as_rehearsed(rehearsal: Rehearsal, roses: [Vector], showpiece: Showpiece) {
  spec end = rehearsal.drop(roses).played_out()
  spec (cues, off) = (rehearsal.cues, end.ribbon.came_off)

  // She performs the list from its last wrap back, and all of it unless she hits the stage.
  claim every i in 0..off.size { off[i] == cues[cues.size - 1 - i].wrap }
  claim end.phase == :fallen or off.size == cues.size

  // She lands where the forecast said before she was let go.
  claim judge(end, showpiece)?.landing == some(landing_of(rehearsal.ribbon()))
}

// How much of her path the chalk line shows. It's two seconds at first, and each drop adds to it.
pub fn Rehearsal.known_ticks(self) -> Int {
  claim never panics

  240 + 150 * Int(@drops_made)
}

pub fn Rehearsal.count_drop(edit self) {
  claim never panics

  // The chalk line never gets shorter, and grows for as long as there's any path left to show.
  claim @known_ticks() >= old @known_ticks()
  claim if old @known_ticks() <= most_ticks { @known_ticks() == old @known_ticks() + 150 }
  claim identical(self, Rehearsal { ..old self, drops_made: @drops_made })

  if @drops_made < u32.max_value() { @drops_made += 1 }
}

pub fn Rehearsal.has_room_for(self, wrap: Wrap) -> Bool {
  claim never panics
  claim result == (wrap.length <= @ribbon().tail)

  @perch + @cues.sum(cue => cue.wrap.length) + wrap.length <= ribbon_length
}

pub fn Rehearsal.wind(edit self, wrap: Wrap) {
  claim never panics

  // If there's ribbon for it, the new wrap goes on outside all the others, which stay as they were.
  claim if old @has_room_for(wrap) {
    @cues.map(cue => cue.wrap) == old @cues.map(cue => cue.wrap) + [wrap]
  } else {
    @cues == old @cues
  }

  // They keep their ids too, unless the ids have run out.
  claim if old @has_room_for(wrap) and old @next_id < Int.max_value() {
    @cues == old @cues + [Cue { id: old @next_id, wrap }]
  }

  claim identical(self, Rehearsal { ..old self, cues: @cues, next_id: @next_id })

  if not @has_room_for(wrap) { return }
  if @next_id == Int.max_value() { @renumber() }
  @cues.push(Cue { id: @next_id, wrap })
  @next_id += 1
}

fn Rehearsal.renumber(edit self) {
  @cues = List.filled_by(@cues.size, id => Cue { id, wrap: @cues[id].wrap })
  @next_id = @cues.size
}

pub fn Rehearsal.remove(edit self, id: Int) {
  claim never panics

  // Just that wrap goes, and the others keep their order.
  claim @cues == all_but(id, old @cues)
  claim identical(self, Rehearsal { ..old self, cues: @cues })

  index = @cues.find_where(cue => cue.id == id) else return
  _ = @cues.remove(index)
}

pub fn Rehearsal.clear(edit self) {
  claim never panics
  claim identical(self, Rehearsal { ..old self, cues: [] })

  @cues.clear()
}

// Whether `before` was cleared, and nothing has been wound since. Each wrap that goes on takes an
// id, so this also notices one that has come off again.
pub fn Rehearsal.can_undo_clear(self, before: Rehearsal) -> Bool {
  @cues.is_empty() and @next_id == before.next_id and @perch == before.perch
}

pub fn Rehearsal.undo_clear(edit self, before: Rehearsal) {
  claim never panics
  claim @cues == if old @can_undo_clear(before) { before.cues } else { old @cues }
  claim identical(self, Rehearsal { ..old self, cues: @cues })

  // No wrap that's on her is ever lost by it.
  claim old @cues.is_empty() or identical(self, old self)

  if @can_undo_clear(before) { @cues = before.cues }
}

// Undoing gives back just the wraps that she had, whatever pull and drop came in between.
pub proof fn undo_gives_back_the_winding(before: Rehearsal, pull: Pull) {
  claim after_undo(before, pull, none).cues == before.cues
  claim after_undo(before, pull, none).pull == pull
}

// Once a wrap has gone on, there's nothing to undo, even if it has come off again.
pub proof fn winding_ends_the_undo(before: Rehearsal, pull: Pull, wrap: Wrap) {
  require before.perch + wrap.length <= ribbon_length
  claim after_undo(before, pull, wrap).cues.is_empty()
}

spec fn after_undo(before: Rehearsal, pull: Pull, wound_meanwhile: Wrap?) -> Rehearsal {
  var rehearsal = before.pulled_to(pull)
  rehearsal.clear()
  rehearsal.count_drop()
  if wound_meanwhile is some(wrap) {
    rehearsal.wind(wrap)
    rehearsal.clear()
  }

  rehearsal.undo_clear(before)
  rehearsal
}

// Moves a wrap so that `depth` others come off before it, or all of them if there aren't that many.
pub fn Rehearsal.move(edit self, id: Int, depth: Size) {
  claim never panics
  claim is_permutation(@cues, old @cues)
  claim every at, cue in @cues {
    if cue.id == id { @cues.size - 1 - at == min(depth, @cues.size - 1) }
  }

  // The others keep their order.
  claim all_but(id, @cues) == all_but(id, old @cues)
  claim identical(self, Rehearsal { ..old self, cues: @cues })

  index = @cues.find_where(cue => cue.id == id) else return
  cue = @cues.remove(index)
  prove all_but(id, @cues) == all_but(id, old @cues)
  @cues.insert(max(@cues.size - depth, 0), cue)
}

test "a wrap can be moved to any depth, or taken out" {
  var rehearsal = Rehearsal(2000)
  for wrap in [Wrap.arms, Wrap.knees, Wrap.waist] { rehearsal.wind(wrap) }
  rehearsal.move(0, 0)
  expect rehearsal.ribbon().went_on == [Wrap.knees, Wrap.waist, Wrap.arms]
  rehearsal.move(2, 2)
  expect rehearsal.ribbon().went_on == [Wrap.waist, Wrap.knees, Wrap.arms]
  rehearsal.remove(1)
  rehearsal.remove(1)
  expect rehearsal.ribbon().went_on == [Wrap.waist, Wrap.arms]
}

test "a move past the bottom stops there, and an unknown id or a lack of ribbon changes nothing" {
  var rehearsal = Rehearsal(8000)
  for wrap in [Wrap.arms, Wrap.knees, Wrap.waist] { rehearsal.wind(wrap) }
  rehearsal.move(1, 99)
  rehearsal.move(7, 0)
  expect rehearsal.ribbon().went_on == [Wrap.knees, Wrap.arms]
}
