// A bird in the air. It circles the ship, comes to hover over the spot that it wants, and drops
// onto it when it's told that the way is clear. Or else it makes for the horizon.
import random { Rng }
import ./motion { Vector, ease, mix, smooth, tick, walk }

const top_speed = 640.0
const hover_height = 92.0
const drop_seconds = 0.35
const seconds_in_sight = 7.0

// A bird that flies on bears toward a point just above the sea on the sun's left. It's out of sight
// when it has gone this share of the way across, so those that leave together stay side by side.
const landfall = Vector { x: 985.0, y: 432.0 }
const bearing_share = 0.25

// How high it climbs goes by where it took off, and repeats about every third bird along the line.
const highest_climb = 70.0
const lowest_climb = 220.0
const climb_period = 270.0

// A newcomer starts this far to one side of the picture's middle, which is well outside it.
const picture_middle = 700.0
const offstage = 820.0

// A circle round the ship, seen nearly edge on.
data Orbit { center: Vector, radius: F64, angle: F64 }

pub type Flight {
  // This is where its feet would be if it weren't dropping.
  position: Vector,
  pub readonly velocity: Vector,
  // This is 1 when it's heading right, and -1 when it's heading left.
  pub readonly heading: F64,
  pub readonly seconds: F64 = 0.0,
  // This runs from 0, over the line, to 1, at the far side of its circle.
  pub readonly distance: F64 = 0.0,
  // This runs from 0, hovering, to 1, with its feet on the perch.
  pub readonly drop: F64 = 0.0,
  // This runs from 0, by the ship, to 1, out of sight over the horizon.
  pub readonly remoteness: F64 = 0.0,
  perch: Vector = Vector {},
  takeoff_x: F64,
  orbit: Orbit,
  seconds_to_circle: F64,
}

// The bird leaps the way that it's facing, and joins a circle that's going that way overhead.
pub fn Flight.new(position: Vector, heading: F64, edit rng: Rng) -> Flight {
  center = Vector { x: 620.0 + 160.0 * rng.float(), y: 135.0 + 70.0 * rng.float() }
  radius = 380.0 + 160.0 * rng.float()
  angle = -heading * ((position.x - center.x) / radius).clamp(-1.0, 1.0).acos()
  Flight {
    position,
    velocity: Vector { x: 140.0 * heading, y: -430.0 },
    heading,
    takeoff_x: position.x,
    orbit: Orbit { center, radius, angle },
    seconds_to_circle: 3.0 + 4.0 * rng.float(),
  }
}

// A newcomer has no strength to spare for circling, so it looks for a gap at once.
pub fn Flight.from_a_side(edit rng: Rng) -> Flight {
  heading = if rng.chance(0.5) { 1.0 } else { -1.0 }
  position = Vector { x: picture_middle - offstage * heading, y: 150.0 + 60.0 * rng.float() }
  Flight {
    ..Flight(position, heading, edit rng),
    velocity: Vector { x: top_speed * heading },
    seconds_to_circle: 0.0,
  }
}

pub fn Flight.feet(self) -> Vector { @position.toward(@perch, smooth(@drop)) }

pub fn Flight.is_done_circling(self) -> Bool { @seconds >= @seconds_to_circle }

pub fn Flight.circle(edit self) {
  @orbit.angle += 1.25 * tick
  (sin, cos) = (@orbit.angle.sin(), @orbit.angle.cos())

  // Warblers fly in bounds, so the circle has a dip in it every second or so.
  bound = 26.0 * (@seconds * 6.0).sin()
  @steer(@orbit.center + Vector { x: @orbit.radius * cos, y: 48.0 * sin + bound })
  @distance = ease(@distance, (1.0 - sin) / 2.0, 2.0)
}

// It climbs clear of the line, and then sinks toward the horizon as it gets farther off.
pub fn Flight.leave(edit self) {
  @remoteness = walk(@remoteness, 1.0, 1.0 / seconds_in_sight)
  top = mix(highest_climb, lowest_climb, (@takeoff_x / climb_period).floor_mod(1.0))
  @steer(Vector {
    x: mix(@takeoff_x, landfall.x, bearing_share * @remoteness),
    y: mix(top, landfall.y, smooth(@remoteness)),
  })

  @heading = if @takeoff_x < landfall.x { 1.0 } else { -1.0 }
}

// Makes for a perch. A bird that has begun to drop goes back up if the way stops being clear.
pub fn Flight.approach(edit self, perch: Vector, is_clear: Bool) {
  hover = perch - Vector { y: hover_height }
  @perch = perch
  @steer(hover)
  @distance = walk(@distance, 0.0, 1.2)

  is_overhead = (hover.x - @position.x).abs() < 16.0 and @distance == 0.0
  @drop = walk(@drop, if is_clear and is_overhead { 1.0 } else { 0.0 }, 1.0 / drop_seconds)
}

fn Flight.steer(edit self, goal: Vector) {
  wanted = ((goal - @position) * 3.2).limited_to(top_speed)
  @velocity = @velocity.toward(wanted, 9.0 * tick)
  @position = @position + @velocity * tick
  @seconds += tick
  if @velocity.x.abs() > 110.0 { @heading = @velocity.x.sign() }
}
