// Where every millimeter of the ribbon is. It comes down from the rigging, goes round the acrobat,
// and ends in a loose tail. Winding takes ribbon from the tail, and falling gives it to the part
// above her. So the more that's wound, the further she drops.
import ./wrap { Wrap, length_of }

pub const ribbon_length = 10_000

// How far below the rigging she waits.
pub type Perch = Int where 0 < it <= ribbon_length

pub type Ribbon {
  pub readonly perch: Perch,
  pub readonly above: Int,
  pub readonly tail: Int,
  // Both lists are in the order in which it happened.
  pub readonly went_on: List<Wrap> = [],
  pub readonly came_off: List<Wrap> = [],
  // How much of the outermost wrap has run off so far.
  pub readonly loosened: Int = 0,
}
  // Wraps come off in exactly the reverse of the order in which they went on.
  claim @came_off.size <= @went_on.size
  claim every i in 0..@came_off.size { @came_off[i] == @went_on[@went_on.size - 1 - i] }
  // Wound and free ribbon always add up to the same length.
  claim wound_length(@went_on, @came_off.size, @loosened) + @above + @tail == ribbon_length
  // The tail is whatever winding left, however far she has fallen.
  claim @tail == ribbon_length - @perch - length_of(@went_on)
  claim @tail >= 0 and @loosened >= 0
  // A wrap has come off when she has fallen its whole length, and not before or after.
  claim @above == @perch + length_of(@came_off) + @loosened
  claim if @came_off.size == @went_on.size {
    @loosened == 0
  } else {
    @loosened < @went_on[@went_on.size - 1 - @came_off.size].length
  }

spec fn wound_length(went_on: [Wrap], off_count: Int, loosened: Int) -> Int {
  went_on[..went_on.size - off_count].sum(wrap => wrap.length) - loosened
}

pub fn Ribbon.new(perch: Perch) -> Ribbon {
  Ribbon { perch, above: perch, tail: ribbon_length - perch }
}

// Winds each wrap in turn, leaving out any that the tail is too short for.
pub fn Ribbon.wound_with(perch: Perch, wraps: [Wrap]) -> Ribbon {
  claim result.above == perch and result.came_off.is_empty()
  claim if perch + length_of(wraps) <= ribbon_length { result.went_on == wraps }

  var ribbon = Ribbon(perch)
  for wrap in wraps { _ = ribbon.wind(wrap) }
  ribbon
}

pub fn Ribbon.wound(self) -> Int {
  claim result >= 0 and result + @free() == 10_000
  claim result == wound_length(@went_on, @came_off.size, @loosened)

  length_of(@still_on()) - @loosened
}

pub fn Ribbon.free(self) -> Int { @above + @tail }

// The wound and the free millimeters, to the centimeter. One is rounded down and the other up, so
// that they add up in mid-fall too.
pub fn Ribbon.rounded(self) -> (Int, Int) {
  claim result.0 + result.1 == 10_000
  claim result.0 % 10 == 0 and @wound() - 10 < result.0 <= @wound()

  (@wound() / 10 * 10, @free().ceil_div(10) * 10)
}

// The wraps that are still on her, from the innermost to the outermost.
pub fn Ribbon.still_on(self) -> [Wrap] { @went_on[..@went_on.size - @came_off.size] }

pub fn Ribbon.outermost(self) -> Wrap? { @still_on().last() }

// Nothing can be wound once she has begun to fall.
pub fn Ribbon.can_wind(self, wrap: Wrap) -> Bool { @above == @perch and wrap.length <= @tail }

// Returns false, and changes nothing, if the wrap can't go on.
pub fn Ribbon.wind(edit self, wrap: Wrap) -> Bool {
  claim result == (old @above == old @perch and wrap.length <= old @tail)
  claim if result { @went_on == old @went_on + [wrap] } else { identical(self, old self) }
  claim @above == old @above and @perch == old @perch

  if not @can_wind(wrap) { return false }
  @went_on.push(wrap)
  @tail -= wrap.length
  true
}

// Lets up to `most` millimeters run off the outermost wrap, and returns that wrap if it's now off.
pub fn Ribbon.let_out(edit self, most: Size) -> Wrap? {
  claim @went_on == old @went_on and @tail == old @tail and @perch == old @perch
  claim old @above <= @above <= old @above + most
  claim if most > 0 and old @wound() > 0 { @above > old @above }
  claim if result is some(wrap) {
    @came_off == old @came_off + [wrap]
  } else {
    @came_off == old @came_off
  }

  wrap = try @outermost()
  amount = min(most, wrap.length - @loosened)
  @above += amount
  @loosened += amount
  if @loosened < wrap.length { return none }

  @loosened = 0
  @came_off.push(wrap)
  wrap
}
