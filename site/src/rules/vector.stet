// A place or a velocity on the stage, in centimeters, with y pointing down.
pub data Vector { x: F64 = 0.0, y: F64 = 0.0 }
pub Vector is vector

pub fn at(x: F64, y: F64) -> Vector { Vector { x, y } }

// The direction that's `angle` radians from straight down, toward the right.
pub fn hanging(angle: F64) -> Vector { at(angle.sin(), angle.cos()) }

pub fn Vector.length(self) -> F64 { (@x * @x + @y * @y).sqrt() }
pub fn Vector.distance_to(self, other: Vector) -> F64 { (other - self).length() }

// Turns clockwise on the screen, as a canvas does.
pub fn Vector.turned(self, angle: F64) -> Vector {
  at(@x * angle.cos() - @y * angle.sin(), @x * angle.sin() + @y * angle.cos())
}

expect at(1.0, 0.0).turned(90.0.to_radians()).distance_to(at(0.0, 1.0)) < 1e-9
