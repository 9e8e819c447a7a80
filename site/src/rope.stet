// The line itself: a row of knots that move up and down, each pulled by its two neighbors. Hauling
// on it takes out the sag and makes waves run faster, as it does with a real one.
import ./motion { Vector, ease, mix, tick }
import ./roost { Spot, line_length }

const segments = 38
const spacing = F64(line_length) / F64(segments)
const gravity = 1500.0
const knot_grams = 10.0

// The air slows every knot, and the fibers rub out sharp ripples much sooner than long swings.
const air_drag = 1.1
const fiber_drag = 9.0

pub type Tension = Int where 0 <= it <= 100

// A place where the line can be held, counted in knots from its left end. It may be between two.
pub type Hold = F64 where 1.0 <= it <= F64(segments - 1)

pub data Load { spot: Spot, grams: Int }

data Knot { y: F64 = 0.0, speed: F64 = 0.0, acceleration: F64 = 0.0, grams: F64 = knot_grams }

// A point of the line: the knot at it or just left of it, and how far it is toward the next.
data Between { knot: Int, share: F64 }

// Where the line is being held, and how far below its resting height it's wanted there. The
// firmness runs from 1, held fast, to 0, free.
pub data Grip { hold: Hold, pull: F64, firmness: F64 = 1.0 }

pub type Rope {
  pub tension: Tension,
  // This follows the tension, from 0 to 1, as the slack is taken in.
  pub readonly tautness: F64,
  left: Vector,
  right: Vector,
  knots: List<Knot>,
}
  claim @knots.size == segments + 1

// The rope starts out hanging still under its loads.
pub fn Rope.new(left: Vector, right: Vector, tension: Tension, loads: [Load]) -> Rope {
  knots = List.filled(segments + 1, Knot {})
  var rope = Rope { tension, tautness: F64(tension) / 100.0, left, right, knots }
  rope.carry(loads)
  for i in 0..=segments { rope.knots[i].y = rope.resting_height(i) }
  rope
}

pub fn nearest_knot(spot: Spot) -> Hold { in_knots(spot).round().clamp(1.0, F64(segments - 1)) }

// The hold that's this far to the right of another, within the line's ends.
pub fn hold_beside(hold: Hold, distance: F64) -> Hold {
  (hold + distance / spacing).clamp(1.0, F64(segments - 1))
}

// A spot, counted in knots from the left end as a hold is.
fn in_knots(spot: Spot) -> F64 { F64(spot) / spacing }

fn locate(knots: F64) -> Between {
  knot = knots.to_int_clamped(0, segments - 1)
  Between { knot, share: knots - F64(knot) }
}

// A line that's pulled between two knots bends there, so the straight segment between them falls
// short of the hook, by this share of the pull. Without it the line would rise and dip at each knot
// that a hook slid past.
fn shortfall(hold: Hold) -> F64 {
  share = locate(hold).share
  F64(segments) * share * (1.0 - share) / (hold * (F64(segments) - hold))
}

// How the line lies and moves at this point, going by the two knots beside it.
fn Rope.blend(self, at: Between) -> Knot {
  (left, right) = (@knots[at.knot], @knots[at.knot + 1])
  Knot {
    y: mix(left.y, right.y, at.share),
    speed: mix(left.speed, right.speed, at.share),
    acceleration: mix(left.acceleration, right.acceleration, at.share),
  }
}

fn Rope.point(self, at: Between) -> Vector {
  Vector { x: mix(@knot_x(at.knot), @knot_x(at.knot + 1), at.share), y: @blend(at).y }
}

fn Rope.resting_y(self, at: Between) -> F64 {
  mix(@resting_height(at.knot), @resting_height(at.knot + 1), at.share)
}

pub fn Rope.point_at(self, spot: Spot) -> Vector { @point(locate(in_knots(spot))) }

pub fn Rope.speed_at(self, spot: Spot) -> F64 { @blend(locate(in_knots(spot))).speed }

pub fn Rope.acceleration_at(self, spot: Spot) -> F64 { @blend(locate(in_knots(spot))).acceleration }

fn Rope.knot_x(self, i: Int) -> F64 { mix(@left.x, @right.x, F64(i) / F64(segments)) }

pub fn Rope.knot_point(self, i: Int) -> Vector { Vector { x: @knot_x(i), y: @knots[i].y } }

pub fn Rope.points(self) -> List<Vector> { List.filled_by(segments + 1, i => @knot_point(i)) }

// The spot that's nearest to being straight above or below x.
pub fn Rope.spot_at(self, x: F64) -> Spot {
  ((x - @left.x) / (@right.x - @left.x) * F64(line_length)).round().to_int_clamped(0, line_length)
}

// The x that's nearest to this one, of those where the line can be held.
pub fn Rope.within_reach(self, x: F64) -> F64 { x.clamp(@knot_x(1), @knot_x(segments - 1)) }

// Where a hook is that has the line at a hold.
pub fn Rope.held_point(self, hold: Hold) -> Vector {
  @point(locate(hold)) + Vector { y: @stretch(hold) * shortfall(hold) }
}

// How far that is below where the line would hang.
pub fn Rope.stretch(self, hold: Hold) -> F64 {
  at = locate(hold)
  (@blend(at).y - @resting_y(at)) / (1.0 - shortfall(hold))
}

// The farthest that the line can be pulled. There's less give near the ends and in a tight line.
pub fn Rope.give(self, hold: Hold) -> F64 {
  share = hold / F64(segments)
  mix(170.0, 80.0, @tautness) * (4.0 * share * (1.0 - share)).pow(0.75)
}

// At every spot, the two ropes are in the same place and have the same acceleration.
pub spec fn feel_the_same(rope: Rope, other: Rope) -> Bool {
  every spot: Spot {
    identical(rope.point_at(spot), other.point_at(spot))
      and identical(rope.acceleration_at(spot), other.acceleration_at(spot))
  }
}

// Says who is sitting on it now.
pub fn Rope.carry(edit self, loads: [Load]) {
  claim feel_the_same(old self, self)

  for edit knot in @knots { knot.grams = knot_grams }
  for load in loads {
    at = locate(in_knots(load.spot))
    @knots[at.knot].grams += F64(load.grams) * (1.0 - at.share)
    @knots[at.knot + 1].grams += F64(load.grams) * at.share
  }
}

// Shoves the rope downward. The shove is spread over a few knots, as a pair of feet would spread
// it.
pub fn Rope.kick(edit self, spot: Spot, speed: F64) {
  // Nobody feels it until the next tick, so it makes no difference whose turn comes first.
  claim feel_the_same(old self, self)

  for i in 1..segments {
    distance = (F64(i) * spacing - F64(spot)) / 32.0
    @knots[i].speed += speed * (-distance * distance).exp()
  }
}

pub fn Rope.step(edit self, left: Vector, right: Vector, grip: Grip?) {
  @tautness = ease(@tautness, F64(@tension) / 100.0, 2.2)
  @knots[0] = Knot { y: left.y, speed: (left.y - @left.y) / tick }
  @knots[segments] = Knot { y: right.y, speed: (right.y - @right.y) / tick }
  (@left, @right) = (left, right)

  stiffness = @stiffness()
  for i in 1..segments {
    @knots[i].acceleration = free_acceleration(@knots[i - 1], @knots[i], @knots[i + 1], stiffness)
  }

  if grip is some(held) { @bear_on(held) }

  for i in 1..segments {
    @knots[i].speed += @knots[i].acceleration * tick
    @knots[i].y += @knots[i].speed * tick
  }
}

fn free_acceleration(before: Knot, knot: Knot, after: Knot, stiffness: F64) -> F64 {
  bend = before.y - 2.0 * knot.y + after.y
  rub = before.speed - 2.0 * knot.speed + after.speed
  gravity + (stiffness * bend + fiber_drag * knot_grams * rub) / knot.grams - air_drag * knot.speed
}

// The hook's force is shared between the knots to each side of it, as a bird's weight is.
fn Rope.bear_on(edit self, grip: Grip) {
  at = locate(grip.hold)
  change = (@held_acceleration(grip) - @blend(at).acceleration) * grip.firmness

  // A yield is how much something speeds up for each unit of the hook's force. A knot's is its
  // share of that force over its weight, and the held point's lies between those. So the force has
  // to be change / held_yield, and each knot answers that by its own yield.
  left_yield = (1.0 - at.share) / @knots[at.knot].grams
  right_yield = at.share / @knots[at.knot + 1].grams
  held_yield = mix(left_yield, right_yield, at.share)
  @knots[at.knot].acceleration += change * (left_yield / held_yield)
  @knots[at.knot + 1].acceleration += change * (right_yield / held_yield)
}

// A hand is far stronger than the rope, so a held line goes where it's wanted and doesn't
// overshoot.
fn Rope.held_acceleration(self, grip: Grip) -> F64 {
  quickness = 16.0
  at = locate(grip.hold)
  wanted = @resting_y(at) + grip.pull * (1.0 - shortfall(grip.hold))
  held = @blend(at)
  quickness * (quickness * (wanted - held.y) - 2.0 * held.speed)
}

fn Rope.stiffness(self) -> F64 {
  wave_speed = mix(1700.0, 3400.0, @tautness)
  knot_grams * (wave_speed / spacing).powi(2)
}

// Where a knot would hang if all were still. Each knot's weight pulls the rope into a V, and the
// sag is the sum of those.
pub fn Rope.resting_height(self, at: Int) -> F64 {
  var moment = 0.0
  for i in 1..segments {
    moment += @knots[i].grams * F64(min(i, at) * (segments - max(i, at)))
  }

  mix(@left.y, @right.y, F64(at) / F64(segments)) + gravity * moment / F64(segments) / @stiffness()
}
