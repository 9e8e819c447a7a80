// Tiring and resting, first as sums and then in a flock. What eating adds is in mealworms.tests.
import ./flock { packed }
import ./motion { tick }
import ./news { News }
import ./world { World }

fn lasting(points: Points, effort: Effort, ticks: Int) -> Strength {
  var strength = Strength(points)
  for _ in 0..ticks { strength = strength.after(effort) }
  strength
}

test "in six seconds, rest gains 3, stretching costs 6 and flying costs 12" {
  expect lasting(42, :resting, 6 * 240) == Strength(45)
  expect lasting(42, :stretching, 6 * 240) == Strength(36)
  expect lasting(42, :flying, 6 * 240) == Strength(30) and Strength(30).condition() == :tired
  expect lasting(30, :flying, 6 * 240) == Strength(18) and Strength(18).condition() == :spent
}

test "strength stops at 0 and at 100" {
  expect lasting(1, :flying, 240) == Strength(0) and lasting(99, :resting, 960) == Strength(100)
}

test "strength is shown rounded down, and the condition goes by what's shown" {
  expect lasting(79, :resting, 479).points() == 79 and lasting(20, :flying, 1).points() == 19
  expect lasting(79, :resting, 479).condition() == :tired and Strength(80).condition() == :rested
  expect lasting(20, :flying, 1).condition() == :spent and Strength(20).condition() == :tired
}

test "a bird tires by 1 a second while it's out of reach, and by 2 while it's flying" {
  var trial = packed()
  trial.stretch(:blackpoll)
  trial.run(60)
  expect trial.flock.activity(:blackpoll) == :out_of_reach
  expect trial.flock.bird(:blackpoll).strength.parts == 40 * 480 - 480 / 4

  trial.jolt(:parula)
  trial.run(1)
  trial.set_strength(:parula, Strength(42))
  trial.run(2 * 240)
  expect trial.flock.bird(:parula).strength == Strength(38)
}

fn World.all_have(self, points: Int, condition: Condition) -> Bool {
  @flock.birds.all(
    bird => bird.strength.points() == points and bird.strength.condition() == condition
  )
}

test "birds that are left in a calm rest, and none leaves" {
  var world = World(:calm, each(0..3))
  expect world.all_have(40, :tired)
  expect world.advance(21.0) == [] and world.all_have(50, :tired)
  expect world.advance(58.0) == [] and world.all_have(79, :tired)
  expect world.advance(2.0) == [] and world.all_have(80, :rested)
  expect world.advance(99.0) == [] and world.all_have(100, :rested)
}

test "a flight costs 2 a second, to the tick" {
  var world = World(:calm, each(0..3)), ticks_flown = 0
  expect world.advance(5.0) == []
  world.pluck(570, :hard)
  while world.flock.shaking(:redstart) is not none { _ = world.advance(tick) }
  at_takeoff = world.flock.bird(:redstart).strength.parts
  while world.flock.shaking(:redstart) is none {
    _ = world.advance(tick)
    ticks_flown += 1
  }

  expect world.flock.bird(:redstart).strength.parts == at_takeoff - 2 * 480 * ticks_flown / 240
}

test "a bird lets go in the tick that its tolerance drops below its shaking" {
  var trial = packed()
  trial.set_strength(:redstart, Strength(80).after(:stretching))
  trial.jolt(:redstart, acceleration: 176_000.0)
  trial.run(1)
  expect trial.flock.shaking(:redstart) == 22
  trial.run(1)
  expect trial.news == [News.let_go(:redstart, 22, :rested)]
}

test "a spent bird sits through a takeoff that would unseat a tired one" {
  var trial = packed()
  trial.set_strength(:redstart, Strength(0))
  trial.jolt(:ovenbird)
  trial.run(2 * 240)
  expect trial.leavers() == [:ovenbird]
}
