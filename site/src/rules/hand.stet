// Winding by hand, on the close-up. Places are measured from her waist.
import ./vector { Vector }
import ./wrap { Wrap }

// The hand has to get this far past her middle, so that a tremble doesn't wind anything.
const clearance = 12.0

pub fn part_at(place: Vector) -> Wrap {
  if place.y < -20.0 { :arms } else if place.y < 26.0 { :waist } else { :knees }
}

pub type Hand {
  start: Vector,
  pub readonly place: Vector,
  side: Int,
  crossings: Int = 0,
  pub readonly is_a_tap: Bool = true,
}

pub fn Hand.new(place: Vector) -> Hand { Hand { start: place, place, side: side_of(place) } }

fn side_of(place: Vector) -> Int {
  if place.x < -clearance { -1 } else if place.x > clearance { 1 } else { 0 }
}

// Passing in front of her makes a wrap, and the way back is behind her.
pub fn Hand.move_to(edit self, place: Vector) -> Wrap? {
  @place = place
  if place.distance_to(@start) > clearance { @is_a_tap = false }
  side = side_of(place)
  if side == 0 { return none }
  has_crossed = side == -@side
  @side = side
  if not has_crossed { return none }
  @crossings += 1
  if @crossings % 2 == 1 { some(part_at(place)) } else { none }
}

test "going round her makes one wrap each time, and trembling makes none" {
  var hand = Hand(Vector { x: -40.0 })
  var wraps = List<Wrap>()
  for (x, y) in [(5, 0), (-5, 0), (5, 0), (40, 0), (5, 0), (40, 0), (-40, 50), (40, 50), (-40, 0)] {
    if hand.move_to(Vector { x: F64(x), y: F64(y) }) is some(wrap) { wraps.push(wrap) }
  }

  expect wraps == [Wrap.waist, Wrap.knees] and not hand.is_a_tap
}
