// Tests of the world as a whole, and first the worlds and moves that other files' tests start from.
import random { Rng }
import ./roost { Roost }
import ./seating
import ./strength { Condition }

// These are all the seeds that a visit may get.
pub type Seed = Int where 0 <= it < 1_000_000

// A visit that starts with this seating and at this tension, so that no shaking is left over from
// hauling.
pub fn seated_world(sea: Sea, tension: Tension, roost: Roost, take rng: Rng) -> World {
  rope = Rope(left_eye, right_eye, tension, loads(roost))
  World { ship: Ship(sea), flock: Flock(roost, rope, rng), rope }
}

// The same, with the seating that a visit gets from this seed.
pub fn settled_world(sea: Sea, tension: Tension, seed: Seed) -> World {
  var rng = random.new(seed)
  roost = first_roost(edit rng)
  seated_world(sea, tension, roost, rng)
}

// It's 2:10, and every bird has 100.
pub fn rested_world(seed: Seed) -> World {
  var world = World(:calm, seed)
  expect world.advance(130.0) == []
  world
}

// How many seconds a generated visit waits between two moves.
pub type Wait = Int where 0 <= it <= 10

pub type Move =
  | pluck(Spot, Pluck)
  | lift(Spot)
  | lower
  | drag(i16, i16)
  | let_go
  | tension(Tension)
  | sea(Sea)

pub fn make_move(edit world: World, move: Move) {
  match move {
    :pluck(spot, pluck) => world.pluck(spot, pluck)
    :lift(spot) => world.lift(spot)
    :lower => world.lower()
    :drag(x, distance) => if world.hook.job is :dragging(_) {
      world.move_drag(F64(x), F64(distance))
    } else {
      world.start_drag(F64(x), F64(distance))
    }
    :let_go => world.let_go()
    :tension(tension) => world.set_tension(tension)
    :sea(sea) => world.set_sea(sea)
  }
}

pub fn run_frames(edit world: World, seconds: Int, frame_rate: Int = 20) {
  for _ in 0..seconds * frame_rate { _ = world.advance(1.0 / F64(frame_rate)) }
}

pub fn takeoffs(news: [News]) -> Int { news.count(item => item is :let_go(_, _, _)) }

test "the frame rate makes no difference" {
  var smooth = World(:gale, 3), jerky = World(:gale, 3)
  smooth.pluck(400, :hard)
  jerky.pluck(400, :hard)
  var news = List<News>()
  for _ in 0..3 * 128 { news.append(smooth.advance(1.0 / 128.0)) }
  news.append(smooth.advance(0.001))
  expect jerky.advance(3.001) == news and takeoffs(news) > 0
  expect smooth.poses() == jerky.poses()
}

fn World.drawn_x(self, warbler: Warbler) -> F64 {
  feet = @pose(warbler).feet
  (feet[0].x + feet[1].x) / 2.0
}

// Checks each piece of news against the brief, and that everything drawn is somewhere sensible.
// Returns how many pieces there were.
fn World.watch(edit self, seconds: F64) -> Int {
  news = @advance(seconds)
  for item in news {
    match item {
      :let_go(warbler, shaking, condition) => expect shaking > warbler.tolerance(condition)
      :landed(warbler, gap, _) => expect gap >= warbler.width
    }
  }

  seats = seating.seats_taken(@flock.roost)
  for i in 1..max(seats.size, 1) {
    (left, right) = (seats[i - 1].bird, seats[i].bird)

    // A tilted deck foreshortens the line by up to a quarter of a percent.
    expect @drawn_x(right) - @drawn_x(left) >= 0.997 * F64(left.width + right.width) / 2.0
  }

  for seat in seats {
    posture = @flock.bird(seat.bird).posture
    expect (posture.anchor - posture.feet).length() <= seat.bird.reach
  }

  for pose in @poses() {
    margin = if @flock.bird(pose.warbler).passage == :newcomer { 130.0 } else { 0.0 }
    expect -margin < pose.body.x < 1400.0 + margin and -300.0 < pose.body.y < 900.0
  }

  news.size
}

// The last one to land may unseat a neighbor, so this waits for ten seconds with all twelve down.
fn World.expect_all_back(edit self, seconds: Int = 46) {
  var seconds_settled = 0
  for _ in 0..seconds {
    changes = @watch(1.0)
    is_settled = changes == 0 and @flock.roost.perched_count() == 12
    seconds_settled = if is_settled { seconds_settled + 1 } else { 0 }
    if seconds_settled == 10 { break }
  }

  expect seconds_settled == 10
}

test "after any mischief, every bird comes back to a line that's left in a calm or a swell" (
  moves: [Move; 6],
  seed: Seed,
) {
  set_time_limit(120s)
  var world = World(:swell, seed)
  for move in moves {
    make_move(edit world, move)
    _ = world.watch(0.6)
  }

  world.lower()
  for sea in [Sea.calm, :swell] {
    var left_alone = copy world
    left_alone.set_sea(sea)
    left_alone.expect_all_back()
  }
}

// A landing may unseat a rested neighbor, and each that flies on makes another wait.
test "after any mischief to a rested flock, newcomers fill a line that's left alone" (
  moves: [Move; 6],
  is_calm: Bool,
  seed: Seed,
) {
  set_time_limit(120s)
  var world = rested_world(seed)
  for move in moves {
    make_move(edit world, move)
    _ = world.watch(0.6)
  }

  world.lower()
  world.set_sea(if is_calm { :calm } else { :swell })
  world.expect_all_back(seconds: 120)
}

// Drawn moves seldom clear the whole line.
test "every bird comes back to an emptied line in a swell, at any tension" (
  tension: Tension,
  seed: Seed,
) {
  set_time_limit(120s)
  var world = World(:swell, seed)
  world.set_tension(tension)
  for i in 0..40 {
    jolt = if i % 2 == 0 { 1500.0 } else { -1500.0 }
    for seat in seating.seats_taken(world.flock.roost) { world.rope.kick(seat.spot, jolt) }
    _ = world.watch(0.05)
  }

  expect world.flock.roost.perched_count() == 0
  world.expect_all_back()
}

// A bird needs a third of a second to recover, so one that's steady in two frames was so between
// them.
test "a head that's said to be held still is posed still, even just after a landing" (seed: Seed) {
  set_time_limit(120s)
  var world = World(:swell, seed)
  world.pluck(570, :hard)
  for _ in 0..14 * 20 {
    steady = world.poses().filter(pose => world.flock.activity(pose.warbler) == :steady)
    _ = world.advance(0.05)
    for pose in steady {
      if world.flock.activity(pose.warbler) != :steady { continue }
      expect world.pose(pose.warbler).head == pose.head
    }
  }
}

test "no bird jumps from one place to another as it leaves, circles or lands" {
  var world = World(:swell, 4), landings = 0
  world.pluck(570, :hard)
  for _ in 0..16 * 60 {
    before = Warbler.all.map(warbler => world.pose(warbler).body)
    landings += world.advance(1.0 / 60.0).count(item => item is :landed(_, _, _))
    expect Warbler.all.all(
      warbler => (world.pose(warbler).body - before[Int(warbler)]).length() < 25.0
    )
  }

  expect landings >= 5
}

fn World.all_have(self, points: Int, condition: Condition) -> Bool {
  @flock.birds.all(
    bird => bird.strength.points() == points and bird.strength.condition() == condition
  )
}

test "birds that are left in a calm rest, and none leaves" {
  var world = World(:calm, each(0..3))
  expect world.all_have(40, :tired)
  expect world.advance(21.0) == [] and world.all_have(50, :tired)
  expect world.advance(58.0) == [] and world.all_have(79, :tired)
  expect world.advance(2.0) == [] and world.all_have(80, :rested)
  expect world.advance(99.0) == [] and world.all_have(100, :rested)
}

test "a flight costs 2 a second, to the tick" {
  var world = World(:calm, each(0..3)), ticks_flown = 0
  expect world.advance(5.0) == []
  world.pluck(570, :hard)
  while world.flock.shaking(:redstart) is not none { _ = world.advance(tick) }
  at_takeoff = world.flock.bird(:redstart).strength.parts
  while world.flock.shaking(:redstart) is none {
    _ = world.advance(tick)
    ticks_flown += 1
  }

  expect world.flock.bird(:redstart).strength.parts == at_takeoff - 2 * 480 * ticks_flown / 240
}

test "rested birds that are plucked off fly on, and within a minute spent newcomers replace them" {
  set_time_limit(120s)
  var world = rested_world(each(0..12)), away = Map<Warbler, F64>(), newcomers = 0
  world.pluck(570, :hard)
  for _ in 0..60 * 20 {
    for item in world.advance(0.05) {
      match item {
        :let_go(warbler, _, condition) => {
          expect condition == :rested or world.seconds > 135.0
          if condition == :rested { away[warbler] = world.seconds }
        }
        :landed(warbler, _, is_new) => {
          left_at = away.swap_remove(warbler)
          expect is_new == (left_at is not none)
          if left_at is some(then) {
            expect world.seconds - then > 15.0
            expect world.flock.bird(warbler).strength.condition() == :spent
            newcomers += 1
          }
        }
      }
    }
  }

  expect newcomers >= 5 and world.flock.roost.perched_count() == 12
}

test "a bird that flies on dwindles to nothing, and its newcomer starts outside the picture" {
  var world = rested_world(each(0..3)), departures = 0, arrivals = 0
  world.pluck(570, :hard)
  for _ in 0..30 * 60 {
    before = world.poses()
    _ = world.advance(1.0 / 60.0)
    after = world.poses()
    for pose in before {
      if after.any(other => other.warbler == pose.warbler) { continue }
      expect pose.size < 0.01 and 400.0 < pose.body.y < 452.0 and 200.0 < pose.body.x < 1200.0
      departures += 1
    }

    for pose in after {
      if before.first_where(other => other.warbler == pose.warbler) is some(earlier) {
        expect (pose.body - earlier.body).length() < 25.0
      } else {
        expect pose.body.x < -80.0 or pose.body.x > 1480.0
        arrivals += 1
      }
    }
  }

  expect departures >= 5 and arrivals >= 5
}

// A bird's accounts, kept from the rules alone. Its strength is in 480ths of a point.
data Account { strength: Int = 40 * 480, ticks_to_eat: Int = 0 }

// A world beside the accounts that it should agree with.
data Ledger { world: World, accounts: List<Account> = List.filled(12, Account {}), given: Int = 0 }

fn Ledger.feed(edit self, warbler: Warbler) {
  edit account = @accounts[Int(warbler)]
  is_refused = @given == 12
    or account.ticks_to_eat > 0
    or account.strength == 100 * 480
    or @world.flock.activity(warbler) == :flown_on
  expect @world.feed(warbler) == not is_refused
  if not is_refused {
    account.ticks_to_eat = 4 * 240
    @given += 1
  }

  expect @world.tin == 12 - @given
}

fn Ledger.wait(edit self, ticks: Int) {
  for _ in 0..ticks {
    before = Warbler.all.map(warbler => @world.flock.activity(warbler))
    _ = @world.advance(tick)
    for i, bird in @world.flock.birds {
      edit account = @accounts[i]
      match before[i] {
        :flown_on => if not bird.has_flown_on() { account = Account { strength: 10 * 480 } }
        :circling | :waiting | :landing => account.strength -= 4
        :steady | :out_of_reach => account.perch(bird.posture.is_steady())
      }

      account.strength = account.strength.clamp(0, 100 * 480)
      expect bird.strength.parts == account.strength and bird.mealworm == account.ticks_to_eat
    }
  }
}

fn Account.perch(edit self, is_still: Bool) {
  @strength += if is_still { 1 } else { -2 }
  if is_still and @ticks_to_eat > 0 {
    @strength += 20 * 480 / (4 * 240)
    @ticks_to_eat -= 1
  }
}

test "strength and the tin agree with a ledger, whoever is fed amid whatever mischief" (
  rounds: [(Move, [Warbler; 3], Wait); 7],
  are_nearly_rested: Bool,
  seed: Seed,
) {
  set_time_limit(120s)
  var ledger = Ledger { world: World(:calm, seed) }
  if are_nearly_rested { ledger.wait(76 * 240) }
  for (move, warblers, seconds) in rounds {
    for warbler in warblers { ledger.feed(warbler) }
    make_move(edit ledger.world, move)
    ledger.wait(seconds * 240)
  }
}

test "a bird that's unseated in mid-meal finishes it once it's back" {
  var ledger = Ledger { world: World(:calm, each(0..3)) }
  ledger.feed(:redstart)
  ledger.world.pluck(570, :hard)
  ledger.wait(4 * 240)
  expect ledger.world.flock.activity(:redstart) == :circling
  expect ledger.world.flock.bird(:redstart).mealworm > 0
  ledger.feed(:redstart)
  ledger.wait(20 * 240)
  expect ledger.world.flock.bird(:redstart).mealworm == 0 and ledger.world.tin == 11
}

test "a bird that has flown on can't be fed, and its newcomer can be on its way in" {
  var ledger = Ledger { world: World(:calm, 0) }
  ledger.wait(82 * 240)
  ledger.world.pluck(570, :hard)
  while not ledger.world.flock.bird(:redstart).has_flown_on() { ledger.wait(1) }
  ledger.feed(:redstart)
  expect ledger.world.tin == 12
  ledger.wait(15 * 240)
  ledger.feed(:redstart)
  expect ledger.world.tin == 11
  ledger.wait(20 * 240)
  expect ledger.world.flock.bird(:redstart).strength.condition() == :tired
}

test "feeding isn't handling the line, so a fed flock that a gale sees off earns nothing" {
  var world = settled_world(:calm, 100, 0)
  _ = world.advance(60.0)
  world.set_sea(:gale)
  for warbler in Warbler.all {
    _ = world.feed(warbler)
    _ = world.advance(1.0)
  }

  expect world.flock.birds.any(bird => bird.has_flown_on())
  expect world.logbook.feats.size == 0 and world.logbook.seen_off.size == 0
}

// A flying bird's head and body are about 70 long and 40 deep, at its full size.
fn are_overlapping(one: Pose, other: Pose) -> Bool {
  (apart, size) = (one.body - other.body, (one.size + other.size) / 2.0)
  apart.x.abs() < 70.0 * size and apart.y.abs() < 40.0 * size
}

test "birds that fly on together stay apart, once each has had a second to draw clear" {
  set_time_limit(120s)
  var world = settled_world(:calm, each(15, 100), each(0..10))
  expect world.advance(85.0) == []
  world.pluck(570, :hard)
  for _ in 0..12 * 10 {
    _ = world.advance(0.1)
    leavers = world.poses().filter(pose => {
      world.flock.bird(pose.warbler).passage is :flown_on(ticks) and ticks >= 240
    })

    for i, pose in leavers {
      expect not leavers[..i].any(other => are_overlapping(pose, other))
      expect pose.body.y > 30.0
    }
  }

  expect world.logbook.seen_off.size >= 7
}
