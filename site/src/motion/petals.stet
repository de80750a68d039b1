// Petals, which burst from a rose as it's caught and rain down on a success.
import math { tau }
import ../rules/theater { floor, width }
import ../rules/vector { Vector, at, hanging }

pub data Petal { place: Vector, speed: Vector, twirl: F64, shade: Size, seconds_left: F64 }

pub type Petals { pub readonly all: List<Petal> = [] }

pub fn Petals.new() -> Petals { Petals {} }

// A scattering of fractions from 0 to 1, with no need for chance.
fn scatter(index: Int, stride: F64) -> F64 { (F64(index) * stride).floor_mod(1.0) }

pub fn Petals.burst(edit self, place: Vector) {
  for i in 0..16 {
    speed = hanging(tau * F64(i) / 16.0) * (160.0 + 260.0 * scatter(i, 0.618))
    @all.push(Petal {
      place,
      speed,
      twirl: F64(i),
      shade: i,
      seconds_left: 1.0 + scatter(i, 0.414),
    })
  }
}

pub fn Petals.shower(edit self, count: Int) {
  for i in 0..count {
    place = at(width * scatter(i, 0.618), 60.0 - 620.0 * scatter(i, 0.755))
    @all.push(Petal {
      place,
      speed: Vector {},
      twirl: F64(i),
      shade: i,
      seconds_left: 10.0 + scatter(i, 0.414) * 2.0,
    })
  }
}

pub fn Petals.clear(edit self) { @all.clear() }

pub fn Petals.drift(edit self, seconds: F64) {
  for edit petal in @all {
    petal.seconds_left -= seconds
    if petal.place.y > floor + 12.0 * petal.twirl.sin() { continue }
    petal.twirl += 3.0 * seconds
    flutter = at(70.0 * petal.twirl.sin(), 190.0 + 50.0 * petal.twirl.cos())
    petal.speed += (flutter - petal.speed) * min(3.0 * seconds, 1.0)
    petal.place += petal.speed * seconds
  }

  @all.retain(petal => petal.seconds_left > 0.0)
}

test "petals settle on the stage, and then are swept away" {
  var petals = Petals()
  petals.shower(50)
  for _ in 0..570 { petals.drift(1.0 / 60.0) }
  expect petals.all.size == 50 and petals.all.all(petal => (petal.place.y - floor).abs() < 20.0)
  for _ in 0..180 { petals.drift(1.0 / 60.0) }
  expect petals.all.is_empty()
}
