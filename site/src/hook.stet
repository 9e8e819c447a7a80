// The birdwatcher's boathook, which plucks and lifts the line.
import ./drag { Catch, Drag }
import ./motion { Vector, ease, walk }
import ./roost { Spot }
import ./rope { Grip, Hold, Rope, nearest_knot }

// When the hook moves by itself, it's this slow, so that only letting go shakes the birds.
const gentle_speed = 130.0

// Putting the line back mustn't pluck it. So the hook picks up pace slowly, in case the line was
// going the other way, moves in proportion to the give, and then loosens its grip. Each of these is
// a share of the whole, for each second.
const pickup_rate = 0.7
const lowering_rate = 0.8
const easing_rate = 1.3

// A pointer moves a pixel at a time or more, and the hook slides after it at this rate.
const sliding_rate = 12.0

// A pluck's strength is how much of the line's give it takes up.
pub table Pluck | manner: Str | strength: F64 {
  soft          | "softly"    | 0.17
  firm          | "firmly"    | 0.5
  hard          | "hard"      | 1.0
}

// The pace and the firmness run from 0 to 1.
pub type Job =
  | resting
  | dragging(Drag)
  | plucking(Pluck)
  | lifting
  | lowering(pace: F64)
  | easing_off(firmness: F64)

pub type Hook {
  pub readonly job: Job = :resting,
  hold: Hold = 1.0,
  pull: F64 = 0.0,
  // These are for the drawing. Presence runs from 0, out of sight, to 1, on the line.
  pub readonly tip: Vector = Vector {},
  pub readonly presence: F64 = 0.0,
}
  // Jumping to another hold would drop a line that's held up, which is worse than any pluck. Only
  // time moves the hook along such a line, as `step` says.
  claim every method except [step] {
    if raises_the_line(old self) { identical(@hold, old @hold) }
  }
  // A drag has the hook to itself until it ends. Only its offset changes by itself.
  claim every method except [move_drag, lower, let_go, catch_line, let_go_at] {
    if old @job is :dragging(was) {
      @job is :dragging(now) and identical(now, Drag { ..was, offset: now.offset })
    }
  }
  claim every method except [step, catch_line] {
    if old @job is :dragging(_) { identical(@hold, old @hold) }
  }

spec fn raises_the_line(hook: Hook) -> Bool {
  hook.grip() is some(grip) and (grip.pull < 0.0 or hook.job == :lifting)
}

pub fn Hook.new() -> Hook { Hook {} }

// That includes a line that's being lifted from below where it hangs. One that has been put back,
// and is only being eased off, isn't held up.
fn Hook.is_holding_up(self) -> Bool { @job == :lifting or (@job != :resting and @pull < 0.0) }

pub fn Hook.grip(self) -> Grip? {
  match @job {
    :resting => none
    :easing_off(firmness) => Grip { hold: @hold, pull: @pull, firmness }
    else => Grip { hold: @hold, pull: @pull }
  }
}

// A line that's held up is drawn down and plucked where it's held.
pub fn Hook.pluck(edit self, rope: Rope, spot: Spot, pluck: Pluck) {
  if @job is :dragging(_) { return }
  @catch_line(rope, spot)
  @job = :plucking(pluck)
}

pub fn Hook.lift(edit self, rope: Rope, spot: Spot) {
  if @job is :dragging(_) { return }
  @catch_line(rope, spot)
  @job = :lifting
}

// Catches the line for a pointer that's at x, and has gone this far down. The `late` part of that
// distance is taken up gently.
pub fn Hook.start_drag(edit self, rope: Rope, x: F64, distance: F64, late: F64 = 0.0) {
  claim if old @job is not :dragging(_) { @job is :dragging(drag) and identical(drag.goal, @hold) }

  if @job is :dragging(_) { return }

  // A hook that catches a free line from beyond its end waits there for the pointer.
  pointer_x = if @is_holding_up() { x } else { rope.within_reach(x) }
  @catch_line(rope, rope.spot_at(x))
  caught = Catch { hold: @hold, stretch: rope.stretch(@hold), pointer_x }
  @job = :dragging(Drag(caught, @pull, distance, late))
}

pub fn Hook.move_drag(edit self, x: F64, distance: F64) {
  if edit @job is :dragging(drag) { drag.move(x, distance) }
}

// Puts the line back where it hangs, and then lets go.
pub fn Hook.lower(edit self) {
  if @job is not :resting | :lowering(_) | :easing_off(_) { @job = :lowering(0.0) }
}

pub fn Hook.let_go(edit self) { @job = :resting }

// The line is caught wherever it happens to be, so that catching it doesn't jerk it. One that's
// held up stays where it's held.
fn Hook.catch_line(edit self, rope: Rope, spot: Spot) {
  if @is_holding_up() { return }
  @hold = nearest_knot(spot)
  @pull = rope.stretch(@hold)
  if @presence < 0.1 { @tip = rope.held_point(@hold) }
}

pub fn Hook.step(edit self, rope: Rope) {
  // Only a drag slides the hook, and a tick takes it a tenth of the way to the pointer at most.
  claim if old @job is :dragging(drag) {
    spec gap = (drag.goal - old @hold).abs()
    (@hold - old @hold).abs() <= 0.1 * gap + 1e-9 and (drag.goal - @hold).abs() <= gap + 1e-9
  } else {
    identical(@hold, old @hold)
  }

  give = rope.give(@hold)
  match edit @job {
    :resting => {}
    :dragging(drag) => {
      drag.settle()
      @hold = ease(@hold, drag.goal, sliding_rate)
      @pull = drag.pull().clamp(-give, give)
    }
    :lifting => @pull = walk(@pull, -give, gentle_speed)
    :plucking(pluck) => @let_go_at(give * pluck.strength, rope)
    :lowering(pace) => {
      @pull = walk(@pull, 0.0, pace * give * lowering_rate)
      @job = if @pull == 0.0 { :easing_off(1.0) } else { :lowering(walk(pace, 1.0, pickup_rate)) }
    }
    :easing_off(firmness) => {
      looser = walk(firmness, 0.0, easing_rate)
      @job = if looser == 0.0 { :resting } else { :easing_off(looser) }
    }
  }

  @follow(rope.held_point(@hold))
}

// The line lags a little behind the pull, so this waits until it has caught up.
fn Hook.let_go_at(edit self, goal: F64, rope: Rope) {
  @pull = walk(@pull, goal, gentle_speed)
  lag = goal - rope.stretch(@hold)
  if @pull == goal and lag.abs() < 4.0 { @let_go() }
}

fn Hook.follow(edit self, held: Vector) {
  if @job == :resting {
    @presence = ease(@presence, 0.0, 4.0)
  } else {
    @presence = ease(@presence, 1.0, 22.0)
    @tip = Vector { x: ease(@tip.x, held.x, 40.0), y: held.y }
  }
}
