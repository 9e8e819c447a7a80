// Tests of the world as a whole, and first the worlds and moves that other files' tests start from.
import random { Rng }
import ./roost { Roost }
import ./seating

// These are all the seeds that a visit may get.
pub type Seed = Int where 0 <= it < 1_000_000

// A visit that starts with this seating and at this tension, so that no shaking is left over from
// hauling.
pub fn seated_world(sea: Sea, tension: Tension, roost: Roost, take rng: Rng) -> World {
  rope = Rope(left_eye, right_eye, tension, loads(roost))
  World { ship: Ship(sea), flock: Flock(roost, rope, rng), rope }
}

// The same, with the seating that a visit gets from this seed.
pub fn settled_world(sea: Sea, tension: Tension, seed: Seed) -> World {
  var rng = random.new(seed)
  roost = first_roost(edit rng)
  seated_world(sea, tension, roost, rng)
}

// It's 2:10, and every bird has 100.
pub fn rested_world(seed: Seed) -> World {
  var world = World(:calm, seed)
  expect world.advance(130.0) == []
  world
}

// How many seconds a generated visit waits between two moves.
pub type Wait = Int where 0 <= it <= 10

pub type Move =
  | pluck(Spot, Pluck)
  | lift(Spot)
  | lower
  | drag(i16, i16)
  | let_go
  | tension(Tension)
  | sea(Sea)

pub fn make_move(edit world: World, move: Move) {
  match move {
    :pluck(spot, pluck) => world.pluck(spot, pluck)
    :lift(spot) => world.lift(spot)
    :lower => world.lower()
    :drag(x, distance) => if world.hook.job is :dragging(_) {
      world.move_drag(F64(x), F64(distance))
    } else {
      world.start_drag(F64(x), F64(distance))
    }
    :let_go => world.let_go()
    :tension(tension) => world.set_tension(tension)
    :sea(sea) => world.set_sea(sea)
  }
}

pub fn run_frames(edit world: World, seconds: Int, frame_rate: Int = 20) {
  for _ in 0..seconds * frame_rate { _ = world.advance(1.0 / F64(frame_rate)) }
}

pub fn takeoffs(news: [News]) -> Int { news.count(item => item is :let_go(_, _, _)) }

test "the frame rate makes no difference" {
  var smooth = World(:gale, 3), jerky = World(:gale, 3)
  smooth.pluck(400, :hard)
  jerky.pluck(400, :hard)
  var news = List<News>()
  for _ in 0..3 * 128 { news.append(smooth.advance(1.0 / 128.0)) }
  news.append(smooth.advance(0.001))
  expect jerky.advance(3.001) == news and takeoffs(news) > 0
  expect smooth.poses() == jerky.poses()
}

fn World.drawn_x(self, warbler: Warbler) -> F64 {
  feet = @pose(warbler).feet
  (feet[0].x + feet[1].x) / 2.0
}

// Checks each piece of news against the brief, and that everything drawn is somewhere sensible.
// Returns how many pieces there were.
fn World.watch(edit self, seconds: F64) -> Int {
  news = @advance(seconds)
  for item in news {
    match item {
      :let_go(warbler, shaking, condition) => expect shaking > warbler.tolerance(condition)
      :landed(warbler, gap, _) => expect gap >= warbler.width
    }
  }

  seats = seating.seats_taken(@flock.roost)
  for i in 1..max(seats.size, 1) {
    (left, right) = (seats[i - 1].bird, seats[i].bird)

    // A tilted deck foreshortens the line by up to a quarter of a percent.
    expect @drawn_x(right) - @drawn_x(left) >= 0.997 * F64(left.width + right.width) / 2.0
  }

  for seat in seats {
    posture = @flock.bird(seat.bird).posture
    expect (posture.anchor - posture.feet).length() <= seat.bird.reach
  }

  for pose in @poses() {
    margin = if @flock.bird(pose.warbler).passage == :newcomer { 130.0 } else { 0.0 }
    expect -margin < pose.body.x < 1400.0 + margin and -300.0 < pose.body.y < 900.0
  }

  news.size
}

// The last one to land may unseat a neighbor, so this waits for ten seconds with all twelve down.
fn World.expect_all_back(edit self, seconds: Int = 46) {
  var seconds_settled = 0
  for _ in 0..seconds {
    changes = @watch(1.0)
    is_settled = changes == 0 and @flock.roost.perched_count() == 12
    seconds_settled = if is_settled { seconds_settled + 1 } else { 0 }
    if seconds_settled == 10 { break }
  }

  expect seconds_settled == 10
}

test "after any mischief, every bird comes back to a line that's left in a calm or a swell" (
  moves: [Move; 6],
  seed: Seed,
) {
  set_time_limit(120s)
  var world = World(:swell, seed)
  for move in moves {
    make_move(edit world, move)
    _ = world.watch(0.6)
  }

  world.lower()
  for sea in [Sea.calm, :swell] {
    var left_alone = copy world
    left_alone.set_sea(sea)
    left_alone.expect_all_back()
  }
}

// A landing may unseat a rested neighbor, and each that flies on makes another wait.
test "after any mischief to a rested flock, newcomers fill a line that's left alone" (
  moves: [Move; 6],
  is_calm: Bool,
  seed: Seed,
) {
  set_time_limit(120s)
  var world = rested_world(seed)
  for move in moves {
    make_move(edit world, move)
    _ = world.watch(0.6)
  }

  world.lower()
  world.set_sea(if is_calm { :calm } else { :swell })
  world.expect_all_back(seconds: 120)
}

// Drawn moves seldom clear the whole line.
test "every bird comes back to an emptied line in a swell, at any tension" (
  tension: Tension,
  seed: Seed,
) {
  set_time_limit(120s)
  var world = World(:swell, seed)
  world.set_tension(tension)
  for i in 0..40 {
    jolt = if i % 2 == 0 { 1500.0 } else { -1500.0 }
    for seat in seating.seats_taken(world.flock.roost) { world.rope.kick(seat.spot, jolt) }
    _ = world.watch(0.05)
  }

  expect world.flock.roost.perched_count() == 0
  world.expect_all_back()
}

// A bird needs a third of a second to recover, so one that's steady in two frames was so between
// them.
test "a head that's said to be held still is posed still, even just after a landing" (seed: Seed) {
  set_time_limit(120s)
  var world = World(:swell, seed)
  world.pluck(570, :hard)
  for _ in 0..14 * 20 {
    steady = world.poses().filter(pose => world.flock.activity(pose.warbler) == :steady)
    _ = world.advance(0.05)
    for pose in steady {
      if world.flock.activity(pose.warbler) != :steady { continue }
      expect world.pose(pose.warbler).head == pose.head
    }
  }
}

test "no bird jumps from one place to another as it leaves, circles or lands" {
  var world = World(:swell, 4), landings = 0
  world.pluck(570, :hard)
  for _ in 0..16 * 60 {
    before = Warbler.all.map(warbler => world.pose(warbler).body)
    landings += world.advance(1.0 / 60.0).count(item => item is :landed(_, _, _))
    expect Warbler.all.all(
      warbler => (world.pose(warbler).body - before[Int(warbler)]).length() < 25.0
    )
  }

  expect landings >= 5
}
