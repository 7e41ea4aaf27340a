// A position or a velocity. Y points down, so a positive angle turns clockwise.
pub data Vector { x: F64 = 0.0, y: F64 = 0.0 }
pub Vector is vector

pub fn at(x: F64, y: F64) -> Vector { Vector { x, y } }

// The direction at this angle from the x axis, with a length of 1.
pub fn toward(angle: F64) -> Vector { at(angle.cos(), angle.sin()) }

pub fn Vector.dot(self, other: Vector) -> F64 { @x * other.x + @y * other.y }
pub fn Vector.cross(self, other: Vector) -> F64 { @x * other.y - @y * other.x }
pub fn Vector.length(self) -> F64 { @dot(self).sqrt() }
pub fn Vector.angle(self) -> F64 { @y.atan2(@x) }
pub fn Vector.quarter_turn(self) -> Vector { at(-@y, @x) }

// Turns by the angle of `direction`, whose length is 1.
pub fn Vector.turned(self, direction: Vector) -> Vector {
  direction * @x + direction.quarter_turn() * @y
}

// Moves `value` toward `target`, by `step` at most.
pub fn approach(value: F64, target: F64, step: F64) -> F64 {
  value + (target - value).clamp(-step, step)
}
