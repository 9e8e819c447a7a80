// How a perched bird rides the line. Its head stays put while its legs, neck and tail take up the
// motion, and only moves once they've run out of reach.
import ./motion { Vector, tick, ticks_per_second }

// After running out of reach, a bird takes 0.35 seconds to get its head back over its feet.
const recovery_ticks = ticks_per_second * 35 / 100
const recovery_rate = 9.0

// Shaking is the line's recent acceleration, added up. It fades in about this many seconds.
const memory_seconds = 0.8
const shaking_scale = 0.1

// This share of the shaking gets through to a bird that's within its reach.
const felt_within_reach = 0.3

pub type Posture {
  pub readonly feet: Vector,
  // The point that the head is held over. A bird at ease has its feet there.
  pub readonly anchor: Vector,
  // How far the tail is cocked, in degrees.
  pub readonly tail: F64 = 0.0,
  tail_speed: F64 = 0.0,
  recent_shaking: F64 = 0.0,
  ticks_to_recover: Size = 0,
}

pub fn Posture.new(feet: Vector) -> Posture {
  claim result.shaking() == 0 and result.is_steady()
  claim identical(result.feet, feet) and identical(result.anchor, feet)

  Posture { feet, anchor: feet }
}

pub fn Posture.shaking(self) -> Int { @recent_shaking.round().to_int_clamped(0) }

pub fn Posture.is_steady(self) -> Bool { @ticks_to_recover == 0 }

// The body goes a little less than halfway with the feet. The legs do the rest.
pub fn Posture.bob(self) -> Vector { @anchor.toward(@feet, 0.45) }

// Follows the line for one tick. The acceleration is the line's, where the bird is gripping it.
pub fn Posture.ride(edit self, feet: Vector, acceleration: F64, reach: F64) {
  spec is_within_reach = (old @anchor - feet).length() <= reach
  claim if old @is_steady() and is_within_reach { identical(@anchor, old @anchor) and @is_steady() }
  claim if (old @anchor - feet).length() > reach { not @is_steady() }
  claim identical(@feet, feet)

  @feet = feet
  @hold_head(reach)
  @swing_tail()

  felt = acceleration.abs() * if @is_steady() { felt_within_reach } else { 1.0 }
  @recent_shaking += (shaking_scale * felt - @recent_shaking / memory_seconds) * tick
}

// What `ride` would make of this posture. It's for claims, which can't make a call that edits.
pub fn Posture.ridden(self, feet: Vector, acceleration: F64, reach: F64) -> Posture {
  var posture = copy self
  posture.ride(feet, acceleration, reach)
  posture
}

fn Posture.hold_head(edit self, reach: F64) {
  stretch = @anchor - @feet
  if stretch.length() > reach {
    @anchor = @feet + stretch.limited_to(reach)
    @ticks_to_recover = recovery_ticks
  }

  if @ticks_to_recover > 0 {
    @ticks_to_recover -= 1
    @anchor = @anchor.toward(@feet, recovery_rate * tick)
  }
}

// The tail is a counterweight on a spring. It goes up as the feet go down.
fn Posture.swing_tail(edit self) {
  wanted = 1.7 * (@feet.y - @anchor.y)
  @tail_speed += (420.0 * (wanted - @tail) - 13.0 * @tail_speed) * tick
  @tail += @tail_speed * tick
}
