const left = Vector { x: 0.0, y: 0.0 }
const right = Vector { x: 1140.0, y: 0.0 }

fn run(edit rope: Rope, seconds: Int, grip: Grip? = none) {
  for _ in 0..seconds * 240 { rope.step(left, right, grip) }
}

fn sag(rope: Rope) -> F64 { rope.point_at(570).y }

// A hanging string sags by gravity times its length squared, over eight times its wave speed
// squared.
test "an empty rope sags as the textbook says, and a tight one less" {
  var rope = Rope(left, right, 0, [])
  expect sag(rope).is_near(84.3, 0.1)
  rope.tension = 100
  run(edit rope, 15)
  expect sag(rope).is_near(21.1, 0.1)
}

test "a bird weighs the rope down, and then it hangs still" {
  var rope = Rope(left, right, 0, [Load { spot: 570, grams: 19 }])
  before = sag(rope)
  run(edit rope, 1)
  expect before.is_near(92.7, 0.1) and sag(rope).is_near(before, 0.001)
}

test "a rope that's pulled and let go swings past its rest, and then settles" {
  var rope = Rope(left, right, 0, [])
  run(edit rope, 8, grip: Grip { hold: 19.0, pull: 100.0 })
  expect sag(rope).is_near(184.3, 0.1)

  var highest = sag(rope)
  for _ in 0..240 {
    rope.step(left, right, none)
    highest = min(highest, sag(rope))
  }

  expect highest < 84.3 - 50.0
  run(edit rope, 15)
  expect sag(rope).is_near(84.3, 0.1)
}

// A string that's pulled at one point is drawn into a V from where it hung.
test "a rope that's held between two knots takes the shape that a string would" {
  var rope = Rope(left, right, 0, [])
  hold = each(1.5, 9.3, 19.5, 36.9)
  run(edit rope, 15, grip: Grip { hold, pull: -100.0 })
  expect rope.stretch(hold).is_near(-100.0, 0.1)
  for i in 0..=38 {
    share = min(F64(i) / hold, F64(38 - i) / (38.0 - hold))
    expect rope.knot_point(i).y.is_near(rope.resting_height(i) - 100.0 * share, 0.1)
  }
}

test "a kick is felt nearby before it's felt far away" {
  var rope = Rope(left, right, 0, [])
  rope.kick(300, 400.0)
  for _ in 0..15 { rope.step(left, right, none) }
  expect rope.speed_at(400) > 50.0 and rope.speed_at(900).abs() < 0.01
}

test "the rope stays steady at any tension" (tension: Tension, spot: Spot) {
  var rope = Rope(left, right, tension, [])
  rope.kick(spot, 2000.0)
  run(edit rope, 2)
  expect rope.points().all(point => -100.0 < point.y < 200.0)
}

// The claims about a bird's ride take these readings on trust.
test "the place, speed and acceleration at a spot are those of that very spot" (spot: Spot) {
  var rope = Rope(left, right, 50, [])
  rope.kick(max(spot - 40, 0), 2000.0)
  for _ in 0..20 {
    (y, speed) = (rope.point_at(spot).y, rope.speed_at(spot))
    rope.step(left, right, none)
    expect rope.point_at(spot).x.is_near(F64(spot), 0.001)
    expect rope.speed_at(spot).is_near((rope.point_at(spot).y - y) / tick, 0.001)
    expect rope.acceleration_at(spot).is_near((rope.speed_at(spot) - speed) / tick, 0.001)
  }
}
