// Taking the line with a drag and sliding along it, first with a bare rope and then with the birds
// on it.
import ./hook { Hook, Phase, Tenths, held_knot, hold_of, hold_up, run, slack_rope }
import ./motion { smooth, tick }
import ./news { News }
import ./roost { Spot, line_length }
import ./rope { Tension }
import ./world { Seed, World, rested_world, settled_world }

test "a drag can't pull the line farther than it gives" {
  var hook = Hook(), rope = slack_rope()
  hook.start_drag(rope, 570.0, 5000.0)
  expect run(edit hook, edit rope, 2).is_near(84.3 + 170.0, 0.5)
}

test "a lifted line that's caught by a drag stays up" {
  var hook = Hook(), rope = slack_rope()
  hook.lift(rope, 570)
  _ = run(edit hook, edit rope, 5)
  hook.start_drag(rope, 570.0, 10.0)
  expect run(edit hook, edit rope, 2).is_near(84.3 - 160.0, 0.5)
}

test "a drag that catches a free line from beyond its end slides the hook to the pointer" {
  var hook = Hook(), rope = slack_rope()
  hook.start_drag(rope, -90.0, 9.0)
  hook.move_drag(10.0, 9.0)
  _ = run(edit hook, edit rope, 1)
  expect hook.tip.x.is_near(30.0, 0.1)
  hook.move_drag(412.0, 9.0)
  _ = run(edit hook, edit rope, 1)
  expect hook.tip.x.is_near(412.0, 0.1)
}

test "a drag can't be moved before it has started, or started twice" {
  var hook = Hook(), rope = slack_rope()
  hook.move_drag(570.0, 50.0)
  expect hook.grip() is none
  hook.start_drag(rope, 570.0, 10.0)
  hook.start_drag(rope, 300.0, 50.0)
  _ = run(edit hook, edit rope, 5)
  expect hook.tip.x.is_near(570.0, 0.1) and hook.tip.y.is_near(84.3 + 10.0, 0.5)
}

type PointerX = Int where 0 <= it <= 1400
type Travel = Int where -1400 <= it <= 1400

test "a drag from anywhere takes a raised line where it's held, and moves as the pointer does" (
  spot: Spot,
  phase: Phase,
  tenths: Tenths,
  tension: Tension,
  x: PointerX,
  travels: [Travel; 3],
  seed: Seed,
) {
  set_time_limit(120s)
  var world = settled_world(:calm, tension, seed)
  knot = hold_up(edit world, spot, phase, tenths)
  is_at_peace = phase == :lifted and world.logbook.entries.is_empty()
  held = world.rope.knot_point(knot)
  height = world.rope.resting_height(knot) - held.y
  world.start_drag(F64(x), 9.0)
  news = world.advance(2.0)
  expect held_knot(world) == knot and (not is_at_peace or news == [])

  // This goes by where the line would hang, which is a little higher if a bird has left.
  expect (world.rope.resting_height(knot) - world.hook.tip.y).is_near(height - 9.0, 0.5)

  // The outermost knots that can be held are at 160 and 1240.
  for travel in travels {
    world.move_drag(F64(x + travel), 9.0)
    wanted = (held.x + F64(travel)).clamp(160.0, 1240.0)
    _ = world.advance(1.0)
    expect world.rope.held_point(hold_of(world)).x.is_near(wanted, 0.01)
  }
}

test "a drag that takes a moving line unseats nobody, at any moment of the lift or the lowering" {
  set_time_limit(120s)
  var world = World(:calm, each(0..4))
  world.lift(570)
  if each(false, true) {
    _ = world.advance(5.0)
    world.lower()
  }

  _ = world.advance(F64(each(0..20)) / 10.0)
  world.start_drag(400.0, 9.0)
  expect world.advance(3.0) == [] and held_knot(world) == 19
}

// At 844x340, a finger that has gone 12 pixels has gone 26 mm, and 13.7 of those are late.
test "a finger's first tug unseats no rested bird" {
  set_time_limit(120s)
  var world = rested_world(each(0..20))
  world.lift(570)
  expect world.advance(3.0) == []
  world.start_drag(700.0, 26.0, late: 13.7)
  expect world.advance(3.0) == []
}

test "the deck's roll doesn't slide the hook along a lifted line that a drag has taken" {
  var world = World(:gale, 0)
  knot = hold_up(edit world, 570, :lifted, 5)
  world.start_drag(400.0, 9.0)
  for step in 0..30 {
    world.move_drag(400.0, 9.0 + F64(step))
    _ = world.advance(0.2)
    expect held_knot(world) == knot
  }
}

// Moves the pointer a millimeter at a time, as a mouse does, and returns the news.
fn World.slide(edit self, from: F64, travel: Int, speed: Int, distance: F64) -> List<News> {
  var news = List<News>()
  for step in 1..=travel.abs() {
    @move_drag(from + F64(if travel < 0 { -step } else { step }), distance)
    news.append(@advance(1.0 / F64(speed)))
  }

  news
}

test "sliding the hook slowly along a lifted line unseats nobody, tired or rested" {
  set_time_limit(120s)
  var start = World(:calm, each(0..20))
  if each(false, true) { expect start.advance(95.0) == [] }
  start.lift(570)
  expect start.advance(5.0) == []
  start.start_drag(700.0, -10.0)
  expect start.advance(2.0) == []
  for (travel, speed) in [(300, 10), (-300, 10), (300, 30), (-300, 30)] {
    var world = copy start
    expect world.slide(700.0, travel, speed, -10.0) == [] and world.advance(2.0) == []
    expect world.hook.tip.x.is_near(700.0 + F64(travel), 0.5) and world.hook.tip.y < 262.0
  }
}

type SlowSpeed = Int where 5 <= it <= 30
type ShortTravel = Int where -100 <= it <= 100
type Pull = Int where -170 <= it <= 170

// Takes the line at a spot, pulls it gently, and waits for it to be still. Returns the pointer's x.
fn World.pull_gently(edit self, spot: Spot, pull: Pull) -> F64 {
  x = @rope.point_at(spot).x
  @start_drag(x, 0.0)
  for step in 0..=200 {
    @move_drag(x, F64(pull) * smooth(F64(step) / 200.0))
    expect @advance(0.02) == []
  }

  expect @advance(3.0) == []
  x
}

// The line is nowhere much steeper than 45 degrees, so as its shape moves along, no part of it has
// to rise or fall much faster than the hook slides. A jolt is many times faster.
test "a slow slide never jolts the line, wherever and however far it's pulled" (
  spot: Spot,
  pull: Pull,
  travels: [ShortTravel; 2],
  speed: SlowSpeed,
  tension: Tension,
  seed: Seed,
) {
  set_time_limit(120s)
  var world = settled_world(:calm, tension, seed)
  var x = world.pull_gently(spot, pull)
  for travel in travels {
    for _ in 0..travel.abs() {
      x += if travel < 0 { -1.0 } else { 1.0 }
      world.move_drag(x, F64(pull))
      for _ in 0..240 / speed + 1 {
        expect world.advance(tick) == []
        for at in 0..=line_length by 30 { expect world.rope.speed_at(at).abs() < 60.0 }
      }
    }
  }
}

test "a line that's put back after a slide unseats nobody, and nor does taking it again" {
  set_time_limit(120s)
  var world = rested_world(each(0..10))
  x = world.pull_gently(570, -170)
  expect world.slide(x, 105, 30, -170.0) == [] and world.advance(2.0) == []
  world.lower()
  if each(false, true) {
    expect world.advance(0.5) == []
    world.start_drag(300.0, 9.0)
    expect world.advance(3.0) == [] and world.hook.tip.x.is_near(805.0, 0.1)
    world.lower()
  }

  expect world.advance(5.0) == [] and world.hook.job == :resting
}

test "a slide at 30 mm a second from end to end unseats no rested bird, up or down" {
  set_time_limit(120s)
  var world = rested_world(each(0..10))
  pull = each<Pull>(-170, 170)
  x = world.pull_gently(570, pull)
  expect world.slide(x, 570, 30, F64(pull)) == []
  expect world.slide(x + 570.0, -1140, 30, F64(pull)) == []
}
