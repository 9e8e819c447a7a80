// The birdwatcher's boathook, which plucks and lifts the line.
import ./motion { Vector, ease, walk }
import ./roost { Spot }
import ./rope { Grip, KnotIndex, Rope, knot_beside, nearest_knot }

// When the hook moves by itself, it's this slow, so that only letting go shakes the birds.
const gentle_speed = 130.0

// Putting the line back mustn't pluck it. So the hook picks up pace slowly, in case the line was
// going the other way, moves in proportion to the give, and then loosens its grip. Each of these is
// a share of the whole, for each second.
const pickup_rate = 0.7
const lowering_rate = 0.8
const easing_rate = 1.3

// A line that's rising or being lowered lags behind the pull. A drag that takes it gives up that
// lead at this speed, since stopping the line short would unseat birds.
const settling_speed = 12.0

// A pluck's strength is how much of the line's give it takes up.
pub table Pluck | manner: Str | strength: F64 {
  soft          | "softly"    | 0.17
  firm          | "firmly"    | 0.5
  hard          | "hard"      | 1.0
}

// Where a drag took over a line that was held up, and where the pointer was then.
pub data Takeover { knot: KnotIndex, pointer_x: F64 }

// A drag's distance is measured from where the line was caught, and is negative going up. The
// pace and the firmness run from 0 to 1.
pub type Job =
  | resting
  | dragging(caught_at: F64, distance: F64, takeover: Takeover?)
  | plucking(Pluck)
  | lifting
  | lowering(pace: F64)
  | easing_off(firmness: F64)

pub type Hook {
  pub readonly job: Job = :resting,
  knot: KnotIndex = 1,
  pull: F64 = 0.0,
  // How far the pull is ahead of where a drag wants it.
  lead: F64 = 0.0,
  // These are for the drawing. Presence runs from 0, out of sight, to 1, on the line.
  pub readonly tip: Vector = Vector {},
  pub readonly presence: F64 = 0.0,
}
  // Moving to another knot would drop a line that's held up, which is worse than any pluck.
  claim every method except [drag] {
    if raises_the_line(old self) { @knot == old @knot }
  }
  // A drag has the hook to itself until it ends.
  claim every method except [drag, lower, let_go, catch_line, let_go_at] {
    if old @job is :dragging(_, _, _) { identical(@job, old @job) and @knot == old @knot }
  }

spec fn raises_the_line(hook: Hook) -> Bool {
  hook.grip() is some(grip) and (grip.pull < 0.0 or hook.job == :lifting)
}

pub fn Hook.new() -> Hook { Hook {} }

// That includes a line that's being lifted from below where it hangs. One that has been put back,
// and is only being eased off, isn't held up.
fn Hook.is_holding_up(self) -> Bool { @job == :lifting or (@job != :resting and @pull < 0.0) }

pub fn Hook.grip(self) -> Grip? {
  match @job {
    :resting => none
    :easing_off(firmness) => Grip { knot: @knot, pull: @pull, firmness }
    else => Grip { knot: @knot, pull: @pull }
  }
}

// A line that's held up is drawn down and plucked where it's held.
pub fn Hook.pluck(edit self, rope: Rope, spot: Spot, pluck: Pluck) {
  if @job is :dragging(_, _, _) { return }
  @catch_line(rope, spot)
  @job = :plucking(pluck)
}

pub fn Hook.lift(edit self, rope: Rope, spot: Spot) {
  if @job is :dragging(_, _, _) { return }
  @catch_line(rope, spot)
  @job = :lifting
}

// The first call of a drag catches the line, and later ones slide along it. The hook keeps under
// the pointer, unless the line was held up. Then it moves as far as the pointer has. The first
// call's distance may have a late part, which is taken up gently so as not to jerk the line.
pub fn Hook.drag(edit self, rope: Rope, x: F64, distance: F64, late: F64 = 0.0) {
  claim if raises_the_line(old self) and old @job is not :dragging(_, _, _) { @knot == old @knot }

  if @job is :dragging(caught_at, _, takeover) {
    @knot = match takeover {
      some(from) => knot_beside(from.knot, x - from.pointer_x)
      none => nearest_knot(rope.spot_at(x))
    }

    @job = :dragging(caught_at, distance, takeover)
  } else {
    takeover = if @is_holding_up() { some(Takeover { knot: @knot, pointer_x: x }) } else { none }
    @catch_line(rope, rope.spot_at(x))
    caught_at = @stretch(rope)
    @lead = @pull - caught_at - late
    @job = :dragging(caught_at, distance, takeover)
  }
}

// Puts the line back where it hangs, and then lets go.
pub fn Hook.lower(edit self) {
  if @job is not :resting | :lowering(_) | :easing_off(_) { @job = :lowering(0.0) }
}

pub fn Hook.let_go(edit self) { @job = :resting }

// The line is caught wherever it happens to be, so that catching it doesn't jerk it. One that's
// held up stays where it's held.
fn Hook.catch_line(edit self, rope: Rope, spot: Spot) {
  if @is_holding_up() { return }
  @knot = nearest_knot(spot)
  @pull = @stretch(rope)
  if @presence < 0.1 { @tip = rope.knot_point(@knot) }
}

// How far the hook's knot is below where it would hang.
fn Hook.stretch(self, rope: Rope) -> F64 { rope.knot_point(@knot).y - rope.resting_height(@knot) }

pub fn Hook.step(edit self, rope: Rope) {
  give = rope.give(@knot)
  match @job {
    :resting => {}
    :dragging(caught_at, distance, _) => {
      @lead = walk(@lead, 0.0, settling_speed)
      @pull = (caught_at + distance + @lead).clamp(-give, give)
    }
    :lifting => @pull = walk(@pull, -give, gentle_speed)
    :plucking(pluck) => @let_go_at(give * pluck.strength, rope)
    :lowering(pace) => {
      @pull = walk(@pull, 0.0, pace * give * lowering_rate)
      @job = if @pull == 0.0 { :easing_off(1.0) } else { :lowering(walk(pace, 1.0, pickup_rate)) }
    }
    :easing_off(firmness) => {
      looser = walk(firmness, 0.0, easing_rate)
      @job = if looser == 0.0 { :resting } else { :easing_off(looser) }
    }
  }

  @follow(rope.knot_point(@knot))
}

// The line lags a little behind the pull, so this waits until it has caught up.
fn Hook.let_go_at(edit self, goal: F64, rope: Rope) {
  @pull = walk(@pull, goal, gentle_speed)
  lag = rope.resting_height(@knot) + goal - rope.knot_point(@knot).y
  if @pull == goal and lag.abs() < 4.0 { @let_go() }
}

fn Hook.follow(edit self, held: Vector) {
  if @job == :resting {
    @presence = ease(@presence, 0.0, 4.0)
  } else {
    @presence = ease(@presence, 1.0, 22.0)
    @tip = Vector { x: ease(@tip.x, held.x, 40.0), y: held.y }
  }
}
