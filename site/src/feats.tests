// The feats and the kinds seen off: first how each is earned, then whose doing it was.
import ./hook { Pluck }
import ./logbook { Feat, Logbook }
import ./motion { tick }
import ./roost { Spot }
import ./rope { Tension }
import ./seating
import ./ship { Sea }
import ./warblers { Warbler }
import ./world {
  Move, Seed, Wait, World, make_move, rested_world, run_frames, settled_world, takeoffs,
}

fn Logbook.takeoffs(self) -> Int { @entries.count(entry => entry.news is :let_go(_, _, _)) }

test "unseating just one bird counts once it's back, and even after a larger flurry" {
  var world = World(:calm, 0)
  world.pluck(570, :hard)
  run_frames(edit world, 16)
  flurry = world.logbook.takeoffs()
  expect flurry > 1 and not world.logbook.feats.has(:just_one)

  redstart = world.pose(:redstart).body
  world.start_drag(redstart.x, 26.0)
  run_frames(edit world, 1)
  world.let_go()
  run_frames(edit world, 2)
  expect world.logbook.takeoffs() == flurry + 1 and not world.logbook.feats.has(:just_one)
  run_frames(edit world, 10)
  expect world.logbook.feats.has(:just_one)
}

test "a flurry whose last landing unseats one more bird isn't just one" {
  var world = World(:calm, 128)
  world.set_tension(60)
  expect world.advance(5.0) == []
  world.pluck(570, :firm)
  run_frames(edit world, 24)
  expect world.logbook.takeoffs() == 10 and not world.logbook.feats.has(:just_one)
}

// Draws the line down a little under one bird, and lets go.
fn nudge(edit world: World, warbler: Warbler, distance: F64) {
  world.start_drag(world.pose(warbler).body.x, distance)
  run_frames(edit world, 1)
  world.let_go()
  run_frames(edit world, 2)
}

test "just one bird that flies on counts once the flock has settled with its newcomer" {
  var world = World(:calm, 0)
  run_frames(edit world, 90)
  nudge(edit world, :redstart, 15.0)
  expect world.flock.activity(:redstart) == :flown_on
  while world.flock.roost.perched_count() < 12 {
    expect not world.logbook.feats.has(:just_one)
    _ = world.advance(0.05)
  }

  run_frames(edit world, 1)
  expect not world.logbook.feats.has(:just_one)
  run_frames(edit world, 2)
  expect world.logbook.takeoffs() == 1 and world.logbook.feats.has(:just_one)
  expect Feat.just_one.praise == "One bird left, and the rest sat tight."
}

test "a lift can stretch eight birds at once" {
  var world = World(:swell, 0)
  run_frames(edit world, 2)
  expect world.logbook.feats.size == 0
  world.lift(570)
  run_frames(edit world, 4)
  expect world.logbook.feats == Set.of([Feat.eight_stretched])
}

test "a pluck that stretches eight birds and then loses some earns nothing" {
  var world = World(:calm, each(0..3))
  world.pluck(570, :hard)
  run_frames(edit world, 16)
  expect world.logbook.takeoffs() > 1 and not world.logbook.feats.has(:eight_stretched)
}

test "a pluck that stretches eight birds and loses one a moment later hasn't lost none" {
  var world = World(:calm, 23)
  world.pluck(570, :firm)
  run_frames(edit world, 16)
  expect world.logbook.takeoffs() == 1 and not world.logbook.feats.has(:eight_stretched)
}

test "plucking beside each holdout empties a tight line" {
  var world = World(:swell, each(0..4))
  world.set_tension(100)
  run_frames(edit world, 14)
  for _ in 0..8 {
    holdout = seating.seats_taken(world.flock.roost).first() else break
    world.pluck(holdout.spot.clamp(200, 940), :hard)
    run_frames(edit world, 1)
  }

  expect world.logbook.feats.has(:blackpoll) and world.logbook.feats.has(:empty_line)
}

// Here the first bird is back a few ticks after the last has left.
test "a line that's empty only between two frames has still been emptied" {
  var world = World(:swell, 2582)
  for _ in 0..4 {
    world.pluck(570, :hard)
    run_frames(edit world, 2, frame_rate: 30)
  }

  run_frames(edit world, 2, frame_rate: 30)
  expect world.logbook.feats.has(:empty_line)
}

test "the feats that one pluck earns agree with how many birds it loses in the end" (
  tension: Tension,
  spot: Spot,
  pluck: Pluck,
  seed: Seed,
) {
  set_time_limit(120s)
  var world = settled_world(:calm, tension, seed), lost = 0, quiet_frames = 0
  world.pluck(spot, pluck)
  while quiet_frames < 6 * 20 {
    earned = copy world.logbook.feats
    lost += takeoffs(world.advance(0.05))
    quiet_frames = if world.flock.roost.perched_count() == 12 { quiet_frames + 1 } else { 0 }

    // A pluck or a landing can take a second to unseat a bird, so it's too soon to tell before.
    for feat in [Feat.just_one, :eight_stretched] {
      if world.logbook.feats.has(feat) and not earned.has(feat) { expect quiet_frames > 30 }
    }
  }

  expect world.logbook.feats.has(:just_one) == (lost == 1)
  expect lost == 0 or not world.logbook.feats.has(:eight_stretched)
}

test "each kind counts once, and only when it flies on by the birdwatcher's own doing" {
  var logbook = Logbook()
  flock = World(:calm, 0).flock
  logbook.note([:let_go(:hooded, 70, :rested)], 1.0, flock, is_own_doing: false)
  logbook.note(
    [:let_go(:parula, 50, :tired), :let_go(:blue, 150, :spent)],
    2.0,
    flock,
    is_own_doing: true,
  )
  expect logbook.seen_off.size == 0
  for _ in 0..12 {
    logbook.note([:let_go(:redstart, 21, :rested)], 3.0, flock, is_own_doing: true)
  }

  expect logbook.seen_off == Set.of([Warbler.redstart]) and not logbook.feats.has(:all_seen_off)
}

test "a gale sends rested birds on and brings newcomers, but adds no kind to the count" {
  set_time_limit(120s)
  var world = World(:calm, each(0..4))
  world.set_tension(100)
  _ = world.advance(180.0)
  counted = copy world.logbook.seen_off
  world.set_sea(:gale)
  news = world.advance(120.0)
  expect news.any(item => item is :let_go(_, _, :rested))
  expect news.any(item => item is :landed(_, _, true))
  expect world.logbook.seen_off == counted
}

test "a gale alone earns nothing, whatever the seating and the tension" (
  tension: Tension,
  seed: Seed,
) {
  set_time_limit(120s)
  var world = settled_world(:gale, tension, seed)
  _ = world.advance(30.0)
  expect world.logbook.feats.size == 0
}

// What one tick looked like, and whether the line was handled then or in the five seconds before.
data Sighting {
  left: List<Warbler>,
  flew_on: List<Warbler>,
  perched: Int,
  stretched: Int,
  counts: Bool,
}

// A world that's watched tick by tick, to judge its feats without the logbook's help.
data Diary { world: World, sightings: List<Sighting> = [], last_handled: Int? = none }

fn Diary.make(edit self, move: Move) {
  tension = @world.rope.tension
  make_move(edit @world, move)
  if @world.hook.grip() is not none or @world.rope.tension != tension {
    @last_handled = @sightings.size
  }
}

fn Diary.wait(edit self, ticks: Int) {
  for _ in 0..ticks {
    news = @world.advance(tick)
    now = @sightings.size + 1
    if @world.hook.grip() is not none { @last_handled = now }
    left = news.filter(item => item is :let_go(_, _, _)).map(item => item.subject())
    @sightings.push(Sighting {
      left,
      flew_on: left.filter(warbler => @world.flock.activity(warbler) == :flown_on),
      perched: @world.flock.roost.perched_count(),
      stretched: Warbler.all.count(warbler => @world.flock.activity(warbler) == :out_of_reach),
      counts: @last_handled is some(then) and now - then <= 5 * 240,
    })
  }
}

fn Diary.seen_off(self) -> Set<Warbler> {
  Set.of(@sightings.filter(seen => seen.counts).flat_map(seen => seen.flew_on))
}

fn Diary.feats(self) -> Set<Feat> {
  var feats = Set<Feat>(), start = 0, quiet = 0
  if @seen_off().size == 12 { feats.add(:all_seen_off) }
  for i, seen in @sightings {
    if seen.counts and seen.left.has(:blackpoll) { feats.add(:blackpoll) }
    if seen.counts and seen.left.size > 0 and seen.perched == 0 { feats.add(:empty_line) }
    quiet = if seen.perched == 12 and seen.stretched < 8 { quiet + 1 } else { 0 }
    if quiet < 2 * 240 { continue }

    flurry = @sightings[start..=i]
    lost = flurry.sum(past => past.left.size)
    if lost == 1 and flurry.any(past => past.counts and past.left.size == 1) {
      feats.add(:just_one)
    }

    if lost == 0 and flurry.any(past => past.counts and past.stretched >= 8) {
      feats.add(:eight_stretched)
    }

    (start, quiet) = (i + 1, 0)
  }

  feats
}

test "the feats are just those whose deciding moments came within five seconds of handling" (
  moves: [Move; 5],
  waits: [Wait; 5],
  sea: Sea,
  tension: Tension,
  are_rested: Bool,
  seed: Seed,
) {
  set_time_limit(120s)
  var diary = Diary { world: settled_world(:calm, tension, seed) }
  if are_rested { diary.wait(82 * 240) }
  diary.make(:sea(sea))
  for i, move in moves {
    diary.wait(waits[i] * 240)
    expect diary.world.logbook.feats == diary.feats()
    diary.make(move)
  }

  diary.make(:let_go)
  diary.wait(if are_rested { 24 * 240 } else { 12 * 240 })
  expect diary.world.logbook.feats == diary.feats()
  expect diary.world.logbook.seen_off == diary.seen_off()
}

// A flick that ends before the next tick is handling, and yet leaves the birds to do as they would.
fn gale_feats_if_flicked(tension: Tension, seed: Seed, flick_tick: Int) -> Set<Feat> {
  var world = settled_world(:gale, tension, seed)
  for _ in 0..flick_tick { _ = world.advance(tick) }
  world.start_drag(700.0, 9.0)
  world.let_go()
  _ = world.advance(30.0)
  world.logbook.feats
}

test "a deciding moment counts five seconds after handling, and not a tick later or beforehand" {
  set_time_limit(120s)
  (feat, tension, seed) = each<(Feat, Tension, Seed)>(
    (:just_one, 15, 10),
    (:eight_stretched, 15, 38),
    (:blackpoll, 100, 0),
    (:empty_line, 100, 0),
  )

  var diary = Diary { world: settled_world(:gale, tension, seed) }
  diary.wait(10 * 240)
  index = diary.sightings.find_where(seen => match feat {
    :just_one => seen.left.size > 0
    :eight_stretched => seen.stretched >= 8
    :blackpoll => seen.left.has(:blackpoll)
    :empty_line => seen.perched == 0
    :all_seen_off => panic("it takes longer than this diary is kept")
  })

  moment = 1 + try index
  expect moment > 5 * 240
  expect gale_feats_if_flicked(tension, seed, moment - 5 * 240).has(feat)
  expect not gale_feats_if_flicked(tension, seed, moment - 5 * 240 - 1).has(feat)

  // Eight birds stay stretched for more than a tick, and each of those ticks is a deciding moment.
  if feat != :eight_stretched {
    expect not gale_feats_if_flicked(tension, seed, moment).has(feat)
  }
}

test "a kind that flies on counts five seconds after handling, and not a tick later" {
  set_time_limit(120s)
  var start = rested_world(0)
  start.set_sea(:gale)
  var diary = Diary { world: copy start }
  diary.wait(30 * 240)
  index = try diary.sightings.find_last_where(seen => seen.flew_on.size > 0)
  kind = diary.sightings[index].flew_on[0]

  delay = each(5 * 240, 5 * 240 + 1)
  for _ in 0..index + 1 - delay { _ = start.advance(tick) }
  start.start_drag(700.0, 9.0)
  start.let_go()
  _ = start.advance(6.0)
  expect start.logbook.seen_off.has(kind) == (delay == 5 * 240)
}
