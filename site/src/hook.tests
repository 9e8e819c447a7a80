// Plucking, lifting and lowering, first with a bare rope and then with the birds on it. Drags are
// in drag.tests.
import ./rope { Tension }
import ./world { Move, Seed, World, make_move, settled_world, takeoffs }

const left = Vector { x: 0.0, y: 0.0 }
const right = Vector { x: 1140.0, y: 0.0 }

// With no load, this rope sags by 84.3 mm, and has 170 mm of give in the middle.
pub fn slack_rope() -> Rope { Rope(left, right, 0, []) }

// Returns the lowest that the middle of the rope went.
pub fn run(edit hook: Hook, edit rope: Rope, seconds: Int) -> F64 {
  var lowest = rope.point_at(570).y
  for _ in 0..seconds * 240 {
    hook.step(rope)
    rope.step(left, right, hook.grip())
    lowest = max(lowest, rope.point_at(570).y)
  }

  lowest
}

test "a pluck draws the line down by its strength, and lets go" {
  var hook = Hook(), rope = slack_rope()
  hook.pluck(rope, 570, :firm)
  expect run(edit hook, edit rope, 2).is_near(84.3 + 85.0, 4.0)
  expect hook.grip() is none
}

test "a lift holds the line up until it's lowered, and lowering leaves it nearly still" {
  var hook = Hook(), rope = slack_rope()
  hook.lift(rope, 570)
  _ = run(edit hook, edit rope, 5)
  expect rope.point_at(570).y.is_near(84.3 - 170.0, 0.5)
  hook.lower()
  expect run(edit hook, edit rope, 4) < 84.3 + 15.0
  expect hook.grip() is none
}

test "lowering a line that isn't held does nothing" {
  var hook = Hook()
  hook.lower()
  expect hook.grip() is none
}

// Who goes depends on who is sitting next to whom, so this adds up three different seatings.
fn takeoffs_after(move: Move) -> Int {
  [0, 1, 2].sum(seed => {
    var world = World(:calm, seed)
    make_move(edit world, move)
    takeoffs(world.advance(4.0))
  })
}

test "a soft pluck or a lift unseats nobody, and a hard pluck more than a firm one" {
  expect takeoffs_after(:pluck(570, :soft)) == 0 and takeoffs_after(:lift(570)) == 0
  expect 0 < takeoffs_after(:pluck(570, :firm)) < takeoffs_after(:pluck(570, :hard)) < 3 * 12
}

test "lowering a tight line unseats nobody" {
  var world = World(:calm, each(0..4))
  for tension in 15..=100 {
    world.set_tension(tension)
    expect world.advance(0.1) == []
  }

  world.lift(570)
  expect world.advance(4.0) == []
  world.lower()
  expect world.advance(4.0) == []
}

test "a line that's put back unseats nobody, at any tension and wherever it was held" (
  tension: Tension,
  spot: Spot,
  is_pulled_down: Bool,
  seed: Seed,
) {
  set_time_limit(120s)
  var world = settled_world(:calm, tension, seed)
  x = world.rope.point_at(spot).x
  world.start_drag(x, 0.0)
  for distance in 0..=170 {
    world.move_drag(x, F64(if is_pulled_down { distance } else { -distance }))
    expect world.advance(0.015) == []
  }

  expect world.advance(1.0) == []
  world.lower()
  expect world.advance(4.0) == [] and world.hook.job == :resting
}

test "lowering a line that's still rising unseats nobody, at any moment of the lift" {
  set_time_limit(120s)
  var world = World(:calm, each(0, 1, 2, 3, 84))
  world.lift(570)
  expect world.advance(F64(each(0..16)) / 10.0) == []
  world.lower()
  expect world.advance(4.0) == []
}

// What the hook is doing with a line that it holds up.
pub type Phase = rising | lifted | being_lowered | being_plucked
pub type Tenths = Int where 5 <= it <= 10

// Returns the knot that the line is held at.
pub fn hold_up(edit world: World, spot: Spot, phase: Phase, tenths: Tenths) -> Int {
  world.lift(spot)
  if phase != :rising { _ = world.advance(3.0) }
  if phase == :being_lowered { world.lower() }
  if phase == :being_plucked { world.pluck(spot, :soft) }
  _ = world.advance(F64(tenths) * if phase == :being_plucked { 0.005 } else { 0.1 })
  held_knot(world)
}

pub fn hold_of(world: World) -> F64 {
  world.hook.grip().map(grip => grip.hold) else panic("it's not held")
}

pub fn held_knot(world: World) -> Int {
  expect hold_of(world) == hold_of(world).round()
  hold_of(world).to_int_clamped(0)
}

test "a lift takes a raised line where it's held" (
  spot: Spot,
  phase: Phase,
  tenths: Tenths,
  seed: Seed,
) {
  set_time_limit(120s)
  var world = World(:calm, seed)
  knot = hold_up(edit world, spot, phase, tenths)
  is_at_peace = phase == :lifted and world.logbook.entries.is_empty()
  world.lift(570)
  news = world.advance(3.0)
  expect held_knot(world) == knot and (not is_at_peace or news == [])
  expect world.hook.tip.y.is_near(world.rope.resting_height(knot) - world.rope.give(F64(knot)), 0.5)
}
