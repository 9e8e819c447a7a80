// The birdwatcher's boathook, which plucks and lifts the line.
import ./motion { Vector, ease, walk }
import ./roost { Spot }
import ./rope { Grip, Hold, Rope, hold_beside, nearest_knot }

// When the hook moves by itself, it's this slow, so that only letting go shakes the birds.
const gentle_speed = 130.0

// Putting the line back mustn't pluck it. So the hook picks up pace slowly, in case the line was
// going the other way, moves in proportion to the give, and then loosens its grip. Each of these is
// a share of the whole, for each second.
const pickup_rate = 0.7
const lowering_rate = 0.8
const easing_rate = 1.3

// A line that's rising or being lowered lags behind the pull. A drag that takes it gives up that
// lead at this speed, since stopping the line short would unseat birds.
const settling_speed = 12.0

// A pointer moves a pixel at a time or more, and the hook slides after it at this rate.
const sliding_rate = 12.0

// A pluck's strength is how much of the line's give it takes up.
pub table Pluck | manner: Str | strength: F64 {
  soft          | "softly"    | 0.17
  firm          | "firmly"    | 0.5
  hard          | "hard"      | 1.0
}

// Where a drag took the line, where the pointer was then, and where the hook is wanted now.
pub data Slide { from: Hold, pointer_x: F64, to: Hold }

// A drag's distance is measured from where the line was caught, and is negative going up. The
// pace and the firmness run from 0 to 1.
pub type Job =
  | resting
  | dragging(caught_at: F64, distance: F64, slide: Slide)
  | plucking(Pluck)
  | lifting
  | lowering(pace: F64)
  | easing_off(firmness: F64)

pub type Hook {
  pub readonly job: Job = :resting,
  hold: Hold = 1.0,
  pull: F64 = 0.0,
  // How far the pull is ahead of where a drag wants it.
  lead: F64 = 0.0,
  // These are for the drawing. Presence runs from 0, out of sight, to 1, on the line.
  pub readonly tip: Vector = Vector {},
  pub readonly presence: F64 = 0.0,
}
  // Jumping to another hold would drop a line that's held up, which is worse than any pluck. Only
  // time moves the hook along such a line, as `step` says.
  claim every method except [step] {
    if raises_the_line(old self) { identical(@hold, old @hold) }
  }
  // A drag has the hook to itself until it ends.
  claim every method except [drag, lower, let_go, catch_line, let_go_at] {
    if old @job is :dragging(_, _, _) { identical(@job, old @job) }
  }
  claim every method except [step, catch_line] {
    if old @job is :dragging(_, _, _) { identical(@hold, old @hold) }
  }

spec fn raises_the_line(hook: Hook) -> Bool {
  hook.grip() is some(grip) and (grip.pull < 0.0 or hook.job == :lifting)
}

pub fn Hook.new() -> Hook { Hook {} }

// That includes a line that's being lifted from below where it hangs. One that has been put back,
// and is only being eased off, isn't held up.
fn Hook.is_holding_up(self) -> Bool { @job == :lifting or (@job != :resting and @pull < 0.0) }

pub fn Hook.grip(self) -> Grip? {
  match @job {
    :resting => none
    :easing_off(firmness) => Grip { hold: @hold, pull: @pull, firmness }
    else => Grip { hold: @hold, pull: @pull }
  }
}

// A line that's held up is drawn down and plucked where it's held.
pub fn Hook.pluck(edit self, rope: Rope, spot: Spot, pluck: Pluck) {
  if @job is :dragging(_, _, _) { return }
  @catch_line(rope, spot)
  @job = :plucking(pluck)
}

pub fn Hook.lift(edit self, rope: Rope, spot: Spot) {
  if @job is :dragging(_, _, _) { return }
  @catch_line(rope, spot)
  @job = :lifting
}

// The first call of a drag catches the line, and later ones slide the hook as far as the pointer
// has moved. The first call's distance may have a late part, which is taken up gently so as not to
// jerk the line.
pub fn Hook.drag(edit self, rope: Rope, x: F64, distance: F64, late: F64 = 0.0) {
  claim if old @job is not :dragging(_, _, _) {
    @job is :dragging(_, _, slide) and identical(slide.to, @hold)
  }

  if @job is :dragging(caught_at, _, slide) {
    to = hold_beside(slide.from, x - slide.pointer_x)
    @job = :dragging(caught_at, distance, Slide { ..slide, to })
  } else {
    // A hook that catches a free line from beyond its end waits there for the pointer.
    pointer_x = if @is_holding_up() { x } else { rope.within_reach(x) }
    @catch_line(rope, rope.spot_at(x))
    caught_at = rope.stretch(@hold)
    @lead = @pull - caught_at - late
    @job = :dragging(caught_at, distance, Slide { from: @hold, pointer_x, to: @hold })
  }
}

// Puts the line back where it hangs, and then lets go.
pub fn Hook.lower(edit self) {
  if @job is not :resting | :lowering(_) | :easing_off(_) { @job = :lowering(0.0) }
}

pub fn Hook.let_go(edit self) { @job = :resting }

// The line is caught wherever it happens to be, so that catching it doesn't jerk it. One that's
// held up stays where it's held.
fn Hook.catch_line(edit self, rope: Rope, spot: Spot) {
  if @is_holding_up() { return }
  @hold = nearest_knot(spot)
  @pull = rope.stretch(@hold)
  if @presence < 0.1 { @tip = rope.held_point(@hold) }
}

pub fn Hook.step(edit self, rope: Rope) {
  // Only a drag slides the hook, and a tick takes it a tenth of the way to the pointer at most.
  claim if old @job is :dragging(_, _, slide) {
    spec gap = (slide.to - old @hold).abs()
    (@hold - old @hold).abs() <= 0.1 * gap + 1e-9 and (slide.to - @hold).abs() <= gap + 1e-9
  } else {
    identical(@hold, old @hold)
  }

  give = rope.give(@hold)
  match @job {
    :resting => {}
    :dragging(caught_at, distance, slide) => {
      @hold = ease(@hold, slide.to, sliding_rate)
      @lead = walk(@lead, 0.0, settling_speed)
      @pull = (caught_at + distance + @lead).clamp(-give, give)
    }
    :lifting => @pull = walk(@pull, -give, gentle_speed)
    :plucking(pluck) => @let_go_at(give * pluck.strength, rope)
    :lowering(pace) => {
      @pull = walk(@pull, 0.0, pace * give * lowering_rate)
      @job = if @pull == 0.0 { :easing_off(1.0) } else { :lowering(walk(pace, 1.0, pickup_rate)) }
    }
    :easing_off(firmness) => {
      looser = walk(firmness, 0.0, easing_rate)
      @job = if looser == 0.0 { :resting } else { :easing_off(looser) }
    }
  }

  @follow(rope.held_point(@hold))
}

// The line lags a little behind the pull, so this waits until it has caught up.
fn Hook.let_go_at(edit self, goal: F64, rope: Rope) {
  @pull = walk(@pull, goal, gentle_speed)
  lag = goal - rope.stretch(@hold)
  if @pull == goal and lag.abs() < 4.0 { @let_go() }
}

fn Hook.follow(edit self, held: Vector) {
  if @job == :resting {
    @presence = ease(@presence, 0.0, 4.0)
  } else {
    @presence = ease(@presence, 1.0, 22.0)
    @tip = Vector { x: ease(@tip.x, held.x, 40.0), y: held.y }
  }
}
