fn lasting(points: Points, effort: Effort, ticks: Int) -> Strength {
  var strength = Strength(points)
  for _ in 0..ticks { strength = strength.after(effort) }
  strength
}

test "in six seconds, rest gains 3, stretching costs 6 and flying costs 12" {
  expect lasting(42, :resting, 6 * 240) == Strength(45)
  expect lasting(42, :stretching, 6 * 240) == Strength(36)
  expect lasting(42, :flying, 6 * 240) == Strength(30) and Strength(30).condition() == :tired
  expect lasting(30, :flying, 6 * 240) == Strength(18) and Strength(18).condition() == :spent
}

test "strength stops at 0 and at 100" {
  expect lasting(1, :flying, 240) == Strength(0) and lasting(99, :resting, 960) == Strength(100)
}

test "strength is shown rounded down, and the condition goes by what's shown" {
  expect lasting(79, :resting, 479).points() == 79 and lasting(20, :flying, 1).points() == 19
  expect lasting(79, :resting, 479).condition() == :tired and Strength(80).condition() == :rested
  expect lasting(20, :flying, 1).condition() == :spent and Strength(20).condition() == :tired
}
