const left = Vector { x: 0.0, y: 0.0 }
const right = Vector { x: 1140.0, y: 0.0 }

// With no load, this rope sags by 84.3 mm, and has 170 mm of give in the middle.
fn slack_rope() -> Rope { Rope(left, right, 0, []) }

// Returns the lowest that the middle of the rope went.
fn run(edit hook: Hook, edit rope: Rope, seconds: Int) -> F64 {
  var lowest = rope.point_at(570).y
  for _ in 0..seconds * 240 {
    hook.step(rope)
    rope.step(left, right, hook.grip())
    lowest = max(lowest, rope.point_at(570).y)
  }

  lowest
}

test "a pluck draws the line down by its strength, and lets go" {
  var hook = Hook(), rope = slack_rope()
  hook.pluck(rope, 570, :firm)
  expect run(edit hook, edit rope, 2).is_near(84.3 + 85.0, 4.0)
  expect hook.grip() is none
}

test "a lift holds the line up until it's lowered, and lowering leaves it nearly still" {
  var hook = Hook(), rope = slack_rope()
  hook.lift(rope, 570)
  _ = run(edit hook, edit rope, 5)
  expect rope.point_at(570).y.is_near(84.3 - 170.0, 0.5)
  hook.lower()
  expect run(edit hook, edit rope, 4) < 84.3 + 15.0
  expect hook.grip() is none
}

test "a drag can't pull the line farther than it gives" {
  var hook = Hook(), rope = slack_rope()
  hook.start_drag(rope, 570.0, 5000.0)
  expect run(edit hook, edit rope, 2).is_near(84.3 + 170.0, 0.5)
}

test "a lifted line that's caught by a drag stays up" {
  var hook = Hook(), rope = slack_rope()
  hook.lift(rope, 570)
  _ = run(edit hook, edit rope, 5)
  hook.start_drag(rope, 570.0, 10.0)
  expect run(edit hook, edit rope, 2).is_near(84.3 - 160.0, 0.5)
}

test "a drag that catches a free line from beyond its end slides the hook to the pointer" {
  var hook = Hook(), rope = slack_rope()
  hook.start_drag(rope, -90.0, 9.0)
  hook.move_drag(10.0, 9.0)
  _ = run(edit hook, edit rope, 1)
  expect hook.tip.x.is_near(30.0, 0.1)
  hook.move_drag(412.0, 9.0)
  _ = run(edit hook, edit rope, 1)
  expect hook.tip.x.is_near(412.0, 0.1)
}

test "lowering a line that isn't held does nothing" {
  var hook = Hook()
  hook.lower()
  expect hook.grip() is none
}

test "a drag can't be moved before it has started, or started twice" {
  var hook = Hook(), rope = slack_rope()
  hook.move_drag(570.0, 50.0)
  expect hook.grip() is none
  hook.start_drag(rope, 570.0, 10.0)
  hook.start_drag(rope, 300.0, 50.0)
  _ = run(edit hook, edit rope, 5)
  expect hook.tip.x.is_near(570.0, 0.1) and hook.tip.y.is_near(84.3 + 10.0, 0.5)
}
