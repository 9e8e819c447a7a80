import ./hook { Pluck }
import ./roost { Spot }
import ./ship { Sea }
import ./seating
import ./world { World }

fn wait(edit world: World, seconds: Int, frame_rate: Int = 20) {
  for _ in 0..seconds * frame_rate { _ = world.advance(1.0 / F64(frame_rate)) }
}

fn Logbook.takeoffs(self) -> Int { @entries.count(entry => entry.news is :let_go(_, _, _)) }

test "entries give the time and the figures, newest first" {
  var logbook = Logbook()
  flock = World(:calm, 0).flock
  logbook.note([:let_go(:hooded, 85, :tired)], 7.9, flock)
  logbook.note([:landed(:ovenbird, 101, false)], 65.0, flock)
  expect logbook.entries.map(entry => "{entry.time()} {entry.sentence()}") == [
    "1:05 Ovenbird fitted its 92 mm into a gap of 101.",
    "0:07 Hooded let go at 85, past its 82.",
  ]
}

test "an entry gives the tolerance that the bird had then" {
  var logbook = Logbook()
  logbook.note([:let_go(:blue, 150, :spent)], 7.9, World(:calm, 0).flock)
  expect logbook.entries[0].sentence() == "Black-throated Blue let go at 150, past its 142."
}

test "entries say who flew on, and who is new" {
  var logbook = Logbook()
  logbook.note(
    [:let_go(:redstart, 21, :rested), :landed(:redstart, 80, true)],
    7.9,
    World(:calm, 0).flock,
  )
  expect logbook.entries.map(entry => entry.sentence()) == [
    "A new Redstart fitted its 72 mm into a gap of 80.",
    "Redstart let go at 21, past its 19, and flew on.",
  ]
}

test "only the latest forty entries are kept" {
  var logbook = Logbook()
  logbook.note(List.filled(45, News.let_go(:hooded, 85, :tired)), 1.0, World(:calm, 0).flock)
  expect logbook.entries.map(entry => entry.number) == List.filled_by(40, i => 45 - i)
}

test "unseating just one bird counts once it's back, and even after a larger flurry" {
  var world = World(:calm, 0)
  world.pluck(570, :hard)
  wait(edit world, 16)
  flurry = world.logbook.takeoffs()
  expect flurry > 1 and not world.logbook.feats.has(:just_one)

  redstart = world.pose(:redstart).body
  world.start_drag(redstart.x, 26.0)
  wait(edit world, 1)
  world.let_go()
  wait(edit world, 2)
  expect world.logbook.takeoffs() == flurry + 1 and not world.logbook.feats.has(:just_one)
  wait(edit world, 10)
  expect world.logbook.feats.has(:just_one)
}

test "a lift can stretch eight birds at once" {
  var world = World(:swell, 0)
  wait(edit world, 2)
  expect world.logbook.feats.size == 0
  world.lift(570)
  wait(edit world, 4)
  expect world.logbook.feats == Set.of([Feat.eight_stretched])
}

test "plucking beside each holdout empties a tight line" {
  var world = World(:swell, each(0..4))
  world.set_tension(100)
  wait(edit world, 14)
  for _ in 0..8 {
    holdout = seating.seats_taken(world.flock.roost).first() else break
    world.pluck(holdout.spot.clamp(200, 940), :hard)
    wait(edit world, 1)
  }

  expect world.logbook.feats.has(:blackpoll) and world.logbook.feats.has(:empty_line)
}

test "a pluck that stretches eight birds and then loses some earns nothing" {
  var world = World(:calm, each(0..3))
  world.pluck(570, :hard)
  wait(edit world, 16)
  expect world.logbook.takeoffs() > 1 and not world.logbook.feats.has(:eight_stretched)
}

// Here the first bird is back a few ticks after the last has left.
test "a line that's empty only between two frames has still been emptied" {
  var world = World(:swell, 2582)
  for _ in 0..4 {
    world.pluck(570, :hard)
    wait(edit world, 2, frame_rate: 30)
  }

  wait(edit world, 2, frame_rate: 30)
  expect world.logbook.feats.has(:empty_line)
}

// A 256th of a second is less than a tick, and adds up exactly.
test "the logbook is the same at any frame rate" (
  spots: [Spot; 3],
  plucks: [Pluck; 3],
  sea: Sea,
  seed: u16,
) {
  set_time_limit(120s)
  var smooth = World(sea, seed), jerky = World(sea, seed)
  for i, spot in spots {
    smooth.pluck(spot, plucks[i])
    jerky.pluck(spot, plucks[i])
    wait(edit smooth, 2, frame_rate: 256)
    wait(edit jerky, 2, frame_rate: 1)
  }

  expect jerky.logbook == smooth.logbook
}

test "a pluck that stretches eight birds and loses one a moment later hasn't lost none" {
  var world = World(:calm, 23)
  world.pluck(570, :firm)
  wait(edit world, 16)
  expect world.logbook.takeoffs() == 1 and not world.logbook.feats.has(:eight_stretched)
}

test "a flurry whose last landing unseats one more bird isn't just one" {
  var world = World(:calm, 128)
  world.set_tension(60)
  expect world.advance(5.0) == []
  world.pluck(570, :firm)
  wait(edit world, 24)
  expect world.logbook.takeoffs() == 10 and not world.logbook.feats.has(:just_one)
}

// Draws the line down a little under one bird, and lets go.
fn nudge(edit world: World, warbler: Warbler, distance: F64) {
  world.start_drag(world.pose(warbler).body.x, distance)
  wait(edit world, 1)
  world.let_go()
  wait(edit world, 2)
}

test "just one bird that flies on counts once the flock has settled with its newcomer" {
  var world = World(:calm, 0)
  wait(edit world, 90)
  nudge(edit world, :redstart, 15.0)
  expect world.flock.activity(:redstart) == :flown_on
  while world.flock.roost.perched_count() < 12 {
    expect not world.logbook.feats.has(:just_one)
    _ = world.advance(0.05)
  }

  wait(edit world, 1)
  expect not world.logbook.feats.has(:just_one)
  wait(edit world, 2)
  expect world.logbook.takeoffs() == 1 and world.logbook.feats.has(:just_one)
  expect Feat.just_one.praise == "One bird left, and the rest sat tight."
}

test "each kind counts once, and only when it flies on by the birdwatcher's own doing" {
  var logbook = Logbook()
  flock = World(:calm, 0).flock
  logbook.note([:let_go(:hooded, 70, :rested)], 1.0, flock, is_own_doing: false)
  logbook.note(
    [:let_go(:parula, 50, :tired), :let_go(:blue, 150, :spent)],
    2.0,
    flock,
    is_own_doing: true,
  )
  expect logbook.seen_off.size == 0
  for _ in 0..12 {
    logbook.note([:let_go(:redstart, 21, :rested)], 3.0, flock, is_own_doing: true)
  }

  expect logbook.seen_off == Set.of([Warbler.redstart]) and not logbook.feats.has(:all_seen_off)
}

test "a gale sends rested birds on and brings newcomers, but adds no kind to the count" {
  set_time_limit(120s)
  var world = World(:calm, each(0..4))
  world.set_tension(100)
  _ = world.advance(180.0)
  counted = copy world.logbook.seen_off
  world.set_sea(:gale)
  news = world.advance(120.0)
  expect news.any(item => item is :let_go(_, _, :rested))
  expect news.any(item => item is :landed(_, _, true))
  expect world.logbook.seen_off == counted
}
