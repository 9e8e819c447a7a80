test "a trace has time across and height down, and fills its box" {
  trace = plot(
    [
      Sample { seconds: 7.5, feet: 300.0, head: 320.0 },
      Sample { seconds: 10.0, feet: 400.0, head: 320.0 },
    ],
    200.0,
    50.0,
  )
  expect trace.feet == [Vector { x: 100.0, y: 0.0 }, Vector { x: 200.0, y: 50.0 }]
  expect trace.head == [Vector { x: 100.0, y: 10.0 }, Vector { x: 200.0, y: 10.0 }]
}

test "a tremor isn't blown up, and no samples make no trace" {
  trace = plot([Sample { seconds: 1.0, feet: 304.0, head: 300.0 }], 200.0, 40.0)
  expect trace.feet[0].y == 22.0 and trace.head[0].y == 18.0
  expect plot([], 200.0, 40.0) == Trace {}
}

fn Lens.watch_until(edit self, edit world: World, is_flying: Bool) {
  while (world.flock.roost.place(@warbler) == :flying) != is_flying {
    _ = world.advance(0.1)
    @follow(world)
  }
}

test "the trace keeps five seconds, stops at a takeoff and starts over at a landing" {
  var world = World(:calm, 1)
  var lens = Lens(world, :redstart)
  for _ in 0..20 {
    _ = world.advance(0.4)
    lens.follow(world)
  }

  expect lens.samples.size == 13
  world.pluck(570, :hard)
  lens.watch_until(edit world, true)
  stopped = copy lens.samples
  _ = world.advance(1.0)
  lens.follow(world)
  expect lens.samples == stopped
  lens.watch_until(edit world, false)
  expect lens.samples.size == 1
}

test "the binoculars are still while the bird's head is, and follow it into the air" {
  var world = World(:calm, 1)
  var lens = Lens(world, :redstart)
  before = lens.center
  world.set_tension(20)
  _ = world.advance(1.0)
  lens.follow(world)
  expect lens.center == before
  world.pluck(570, :hard)
  lens.watch_until(edit world, true)
  expect lens.center == world.pose(:redstart).body
}
