// The small sums that everything that moves has in common.

// The world moves in ticks, so that it behaves the same on every screen.
pub const ticks_per_second = 240

// The length of one, in seconds.
pub const tick = 1.0 / F64(ticks_per_second)

// A position or a velocity, in millimeters, with y pointing down.
pub data Vector { x: F64 = 0.0, y: F64 = 0.0 }
pub Vector is vector

pub fn Vector.length(self) -> F64 { (@x * @x + @y * @y).sqrt() }

pub fn Vector.limited_to(self, length: F64) -> Vector {
  if @length() <= length { self } else { self * (length / @length()) }
}

// Turns it clockwise, as SVG's rotate does.
pub fn Vector.rotated(self, degrees: F64) -> Vector {
  (sin, cos) = (degrees.to_radians().sin(), degrees.to_radians().cos())
  Vector { x: @x * cos - @y * sin, y: @x * sin + @y * cos }
}

pub fn Vector.toward(self, other: Vector, share: F64) -> Vector { self + (other - self) * share }

pub fn mix(from: F64, to: F64, share: F64) -> F64 { from + (to - from) * share }

// One tick of closing in on a goal, slowing on the way. It takes about 1 / rate seconds.
pub fn ease(value: F64, goal: F64, rate: F64) -> F64 { mix(value, goal, rate * tick) }

// One tick of moving to a goal at a steady speed, which arrives exactly.
pub fn walk(value: F64, goal: F64, speed: F64) -> F64 {
  goal.clamp(value - speed * tick, value + speed * tick)
}

// Turns steady progress from 0 to 1 into progress that starts and stops gently.
pub fn smooth(share: F64) -> F64 { share * share * (3.0 - 2.0 * share) }
