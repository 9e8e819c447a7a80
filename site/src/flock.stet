// The birds in motion. Whether each is perched or flying is the roost's to say, and only the
// roost's.
import random { Rng }
import ./bird { Bird, Passage, bites_per_mealworm }
import ./flight { Flight }
import ./motion { walk }
import ./news { News, news_of }
import ./posture { Posture }
import ./roost { Roost, Spot, line_length, moved_a_step_at_most, nobody_swapped }
import ./rope { Load, Rope, feel_the_same }
import ./seating { Seat }
import ./strength { Condition, Strength }
import ./warblers { Warbler }

const first_strength = 40

// How hard a bird shoves the line as it leaves and as it lands, for each gram that it weighs.
const takeoff_kick = 50.0
const landing_kick = 11.0

// A bird won't drop onto a line that's moving faster than this.
const landing_speed = 220.0

// A step is a millimeter, so this makes a shuffle of 80 mm a second.
const ticks_per_step = 3

pub table Activity | label: Str {
  steady           | "Head held still"
  out_of_reach     | "Out of reach"
  circling         | "Circling"
  waiting          | "Waiting for a gap"
  landing          | "Coming in to land"
  flown_on         | "Flown on"
}

pub type Flock {
  pub readonly roost: Roost,
  pub readonly birds: List<Bird>,
  // The flying birds that have chosen where to land.
  arriving: List<Seat> = [],
  ticks: Int = 0,
  rng: Rng,
}
  claim @birds.size == Warbler.all.size
  claim every i, bird in @birds { Int(bird.warbler) == i }
  claim every seat in @arriving { @roost.place(seat.bird) == :flying }
  claim every bird in @birds {
    bird.passage == :aboard or @roost.place(bird.warbler) == :flying
  }
  claim every bird in @birds {
    if bird.passage is :flown_on(ticks) {
      0 <= ticks < 15 * 240 and bird.strength.condition() == :rested
    }
  }

// Seats the birds evenly, in an order that's different each time.
pub fn first_roost(edit rng: Rng) -> Roost {
  space = (line_length - Warbler.all.sum(bird => bird.width)) / Warbler.all.size
  var roost = Roost(), edge = space / 2
  for bird in rng.sample(Warbler.all, Warbler.all.size) {
    if not roost.land(bird, edge + bird.width / 2) { panic("the line is too short for the flock") }
    edge += bird.width + space
  }

  roost
}

pub fn loads(roost: Roost) -> List<Load> {
  seating.seats_taken(roost).map(seat => Load { spot: seat.spot, grams: seat.bird.grams })
}

pub fn Flock.new(roost: Roost, rope: Rope, take rng: Rng) -> Flock {
  claim every warbler: Warbler { result.posture(warbler).shaking() == 0 }
  claim every warbler: Warbler { result.stands_within(0, warbler, rope) }
  claim every bird in result.birds { bird.strength.parts == 40 * 480 and bird.passage == :aboard }
  claim every bird in result.birds { bird.mealworm == 0 }

  var birds = List<Bird>()
  for done, warbler in Warbler.all {
    invariant birds.size == done
    invariant every other: Warbler {
      if Int(other) < done and roost.place(other) is :perched(at) {
        identical(birds[Int(other)].posture.feet, rope.point_at(at))
      }
    }

    feet = rope.point_at(if roost.place(warbler) is :perched(spot) { spot } else { 0 })
    facing = if rng.chance(0.5) { 1.0 } else { -1.0 }
    birds.push(Bird {
      warbler,
      facing,
      posture: Posture(feet),
      flight: Flight(feet, facing, edit rng),
      strength: Strength(first_strength),
    })
  }

  Flock { roost, birds, rng }
}

pub fn Flock.bird(self, warbler: Warbler) -> read Bird { @birds[Int(warbler)] }

// Where a flying bird means to land, once it has chosen.
fn Flock.aim(self, warbler: Warbler) -> Spot? {
  @arriving.first_where(seat => seat.bird == warbler).map(seat => seat.spot)
}

pub fn Flock.activity(self, warbler: Warbler) -> Activity {
  if @roost.place(warbler) != :flying {
    return if @bird(warbler).posture.is_steady() { :steady } else { :out_of_reach }
  }

  if @bird(warbler).has_flown_on() { return :flown_on }
  spot = @aim(warbler) else return :circling
  if @roost.has_room(warbler, spot) { :landing } else { :waiting }
}

pub fn Flock.is_eating(self, warbler: Warbler) -> Bool {
  claim result
    == (@is_perched(warbler) and @posture(warbler).is_steady() and @mealworm(warbler) > 0)

  @roost.place(warbler) != :flying and @bird(warbler).effort() == :eating
}

pub fn Flock.give_mealworm(edit self, warbler: Warbler) {
  @birds[Int(warbler)].mealworm = bites_per_mealworm
}

// This is none for a flying bird, which nothing shakes.
pub fn Flock.shaking(self, warbler: Warbler) -> Int? {
  if @roost.place(warbler) == :flying { none } else { @bird(warbler).posture.shaking() }
}

pub spec fn Flock.is_perched(self, warbler: Warbler) -> Bool { @roost.place(warbler) != :flying }

pub spec fn Flock.posture(self, warbler: Warbler) -> Posture { @birds[Int(warbler)].posture }

pub spec fn Flock.strength(self, warbler: Warbler) -> Strength { @birds[Int(warbler)].strength }

pub spec fn Flock.condition(self, warbler: Warbler) -> Condition { @strength(warbler).condition() }

pub spec fn Flock.passage(self, warbler: Warbler) -> Passage { @birds[Int(warbler)].passage }

pub spec fn Flock.mealworm(self, warbler: Warbler) -> Int { @birds[Int(warbler)].mealworm }

// The bird has a whole mealworm, and nothing else about it or the flock has changed.
pub spec fn was_only_fed(warbler: Warbler, before: Flock, after: Flock) -> Bool {
  identical(after, Flock { ..before, birds: after.birds })
    and identical(after.bird(warbler), Bird { ..before.bird(warbler), mealworm: 4 * 240 })
    and every other: Warbler { other == warbler or is_untouched(other, before, after) }
}

// Whoever was perched before and is flying after was being shaken by more than its tolerance.
pub spec fn only_the_shaken_left(before: Flock, after: Flock) -> Bool {
  every warbler: Warbler {
    if before.is_perched(warbler) and not after.is_perched(warbler) {
      after.posture(warbler).shaking() > warbler.tolerance(after.condition(warbler))
    }
  }
}

// The same, of every takeoff in the news. A flying bird's tolerance goes on changing, so over
// several ticks only the news has the one that it had when it let go.
pub spec fn tells_only_of_the_shaken(news: [News]) -> Bool {
  every item in news {
    if item is :let_go(warbler, shaking, condition) { shaking > warbler.tolerance(condition) }
  }
}

// No bird is still on the line with more shaking than it tolerates.
pub spec fn nobody_endures_too_much(flock: Flock) -> Bool {
  every warbler: Warbler {
    if flock.is_perched(warbler) {
      flock.posture(warbler).shaking() <= warbler.tolerance(flock.condition(warbler))
    }
  }
}

// If the bird is perched, its feet are on the line, no farther than this from its spot.
pub spec fn Flock.stands_within(self, millimeters: Int, warbler: Warbler, rope: Rope) -> Bool {
  :perched(spot) = @roost.place(warbler) else return true
  any near: Spot {
    (near - spot).abs() <= millimeters and identical(@posture(warbler).feet, rope.point_at(near))
  }
}

// What one tick does to one bird's strength. A point is 480 parts, and a second is 240 ticks.
pub spec fn tired_by_the_rules(warbler: Warbler, before: Flock, after: Flock) -> Bool {
  (was, now) = (before.strength(warbler).parts, after.strength(warbler).parts)
  if before.passage(warbler) is :flown_on(_) {
    now == if after.passage(warbler) == :newcomer { 10 * 480 } else { was }
  } else if not before.is_perched(warbler) {
    now == max(was - 2 * 480 / 240, 0)
  } else if after.posture(warbler).is_steady() {
    bite = if before.mealworm(warbler) > 0 { 20 * 480 / (4 * 240) } else { 0 }
    now == min(was + 480 / (2 * 240) + bite, 100 * 480)
  } else {
    now == max(was - 480 / 240, 0)
  }
}

// A bird takes a bite in each tick that it's perched with its head still, and otherwise keeps what
// it has. A newcomer brings nothing with it.
pub spec fn ate_by_the_rules(warbler: Warbler, before: Flock, after: Flock) -> Bool {
  (had, has) = (before.mealworm(warbler), after.mealworm(warbler))
  if before.bird(warbler).has_flown_on() and after.passage(warbler) == :newcomer {
    has == 0
  } else if before.is_perched(warbler) and after.posture(warbler).is_steady() {
    has == max(had - 1, 0)
  } else {
    has == had
  }
}

// A bird flies on just when it lets go while rested. Its kind is away for fifteen seconds, and then
// has a newcomer, which is new until it lands.
pub spec fn traveled_by_the_rules(warbler: Warbler, before: Flock, after: Flock) -> Bool {
  (passage, is_perched) = (after.passage(warbler), after.is_perched(warbler))
  match before.passage(warbler) {
    :aboard => if before.is_perched(warbler)
        and not is_perched
        and after.condition(warbler) == :rested {
      passage == :flown_on(0)
    } else {
      passage == :aboard
    }
    :flown_on(ticks) => not is_perched
      and if ticks + 1 < 15 * 240 {
        passage is :flown_on(later) and later == ticks + 1
      } else {
        passage == :newcomer
      }
    :newcomer => passage == if is_perched { Passage.aboard } else { Passage.newcomer }
  }
}

// What one tick does to one bird. If it's perched, it rides the line at its own spot and with its
// own reach, and stays if and only if it can tolerate that in the condition that the tick leaves
// it in. If it lands, it starts out at ease.
pub spec fn fared_by_the_rules(warbler: Warbler, before: Flock, after: Flock, rope: Rope) -> Bool {
  posture = after.posture(warbler)
  if before.roost.place(warbler) is :perched(spot) {
    (feet, acceleration) = (rope.point_at(spot), rope.acceleration_at(spot))
    identical(posture, before.posture(warbler).ridden(feet, acceleration, warbler.reach))
      and after.is_perched(warbler)
        == (posture.shaking() <= warbler.tolerance(after.condition(warbler)))
  } else if after.is_perched(warbler) {
    posture.shaking() == 0 and posture.is_steady() and identical(posture.anchor, posture.feet)
  } else {
    identical(posture, before.posture(warbler))
  }
}

// A perched bird's feet stay on the line. If it was steady, its head holds still while that spot of
// the line is within its own reach, and it loses its steadiness once that's out of reach.
pub spec fn held_its_head(warbler: Warbler, before: Flock, after: Flock, rope: Rope) -> Bool {
  :perched(spot) = before.roost.place(warbler) else return true
  (was, now) = (before.posture(warbler), after.posture(warbler))
  stretch = (was.anchor - rope.point_at(spot)).length()
  identical(now.feet, rope.point_at(spot))
    and if stretch > warbler.reach {
      not now.is_steady()
    } else if was.is_steady() {
      now.is_steady() and identical(now.anchor, was.anchor)
    } else {
      true
    }
}

// The news has an item for each takeoff and each landing, in order, and nothing else.
pub spec fn tells_what_happened(news: [News], before: Flock, after: Flock) -> Bool {
  after.roost.history == before.roost.history + news.map(item => item.change())
}

// The same, of the items that have been added to the earlier news.
pub spec fn adds_what_happened(earlier: [News], news: [News], before: Flock, after: Flock) -> Bool {
  earlier.is_prefix_of(news) and tells_what_happened(news[earlier.size..], before, after)
}

// What one tick adds to the news of one bird. This goes by where the bird was and is, and not by
// the roost's history.
pub spec fn is_reported_truly(
  warbler: Warbler,
  earlier: [News],
  news: [News],
  before: Flock,
  after: Flock,
) -> Bool {
  (known, told) = (news_of(warbler, earlier), news_of(warbler, news))
  match (before.is_perched(warbler), after.is_perched(warbler)) {
    (true, false) => told
      == known + [News.let_go(warbler, after.posture(warbler).shaking(), after.condition(warbler))]
    (false, true) => told.last() is some(:landed(_, gap, _))
      and gap >= warbler.width
      and told == known + [News.landed(warbler, gap, before.passage(warbler) == :newcomer)]
    else => told == known
  }
}

pub fn Flock.step(edit self, edit rope: Rope, edit news: List<News>) {
  claim only_the_shaken_left(old self, self)
  claim nobody_endures_too_much(self)
  claim every warbler: Warbler { @stands_within(1, warbler, rope) }
  claim every warbler: Warbler { fared_by_the_rules(warbler, old self, self, rope) }
  claim every warbler: Warbler { tired_by_the_rules(warbler, old self, self) }
  claim every warbler: Warbler { ate_by_the_rules(warbler, old self, self) }
  claim every warbler: Warbler { traveled_by_the_rules(warbler, old self, self) }
  claim moved_a_step_at_most(old @roost, @roost)
  claim nobody_swapped(old @roost, @roost)
  claim adds_what_happened(old news, news, old self, self)
  claim if tells_only_of_the_shaken(old news) { tells_only_of_the_shaken(news) }
  claim every warbler: Warbler { is_reported_truly(warbler, old news, news, old self, self) }

  @take_turns(edit rope, edit news)
  spec unshuffled = @roost
  @turn_and_shuffle(edit rope)

  // Each bird's feet are still at the spot that it had before it shuffled.
  prove every warbler: Warbler {
    if unshuffled.place(warbler) is :perched(spot) {
      identical(@posture(warbler).feet, rope.point_at(spot))
    }
  }
}

fn Flock.take_turns(edit self, edit rope: Rope, edit news: List<News>) {
  claim adds_what_happened(old news, news, old self, self)
  claim if tells_only_of_the_shaken(old news) { tells_only_of_the_shaken(news) }
  claim nobody_slid(old @roost, @roost)
  claim every warbler: Warbler { fared_by_the_rules(warbler, old self, self, old rope) }
  claim every warbler: Warbler { tired_by_the_rules(warbler, old self, self) }
  claim every warbler: Warbler { ate_by_the_rules(warbler, old self, self) }
  claim every warbler: Warbler { traveled_by_the_rules(warbler, old self, self) }
  claim every warbler: Warbler { @stands_within(0, warbler, old rope) }
  claim every warbler: Warbler { is_reported_truly(warbler, old news, news, old self, self) }
  claim feel_the_same(old rope, rope)

  for done, warbler in Warbler.all {
    invariant nobody_slid(old @roost, @roost)
    invariant feel_the_same(old rope, rope)
    invariant adds_what_happened(old news, news, old self, self)
    invariant every other: Warbler { is_reported_truly(other, old news, news, old self, self) }

    invariant every other: Warbler {
      if Int(other) < done {
        fared_by_the_rules(other, old self, self, old rope) and @stands_within(0, other, old rope)
      }
    }

    invariant every other: Warbler {
      if Int(other) < done {
        tired_by_the_rules(other, old self, self) and traveled_by_the_rules(other, old self, self)
      }
    }

    invariant every other: Warbler {
      if Int(other) < done { ate_by_the_rules(other, old self, self) }
    }

    invariant every other: Warbler {
      if Int(other) >= done { is_untouched(other, old self, self) }
    }

    @take_turn(warbler, edit rope, edit news)
  }
}

spec fn nobody_slid(before: Roost, after: Roost) -> Bool {
  every bird: Warbler {
    if before.place(bird) is :perched(from) and after.place(bird) is :perched(to) { from == to }
  }
}

spec fn is_untouched(warbler: Warbler, before: Flock, after: Flock) -> Bool {
  after.roost.place(warbler) == before.roost.place(warbler)
    and identical(after.bird(warbler), before.bird(warbler))
}

fn Flock.take_turn(edit self, warbler: Warbler, edit rope: Rope, edit news: List<News>) {
  claim fared_by_the_rules(warbler, old self, self, old rope)
  claim tired_by_the_rules(warbler, old self, self)
  claim ate_by_the_rules(warbler, old self, self)
  claim traveled_by_the_rules(warbler, old self, self)
  claim @stands_within(0, warbler, old rope)
  claim adds_what_happened(old news, news, old self, self)
  claim if tells_only_of_the_shaken(old news) { tells_only_of_the_shaken(news) }
  claim feel_the_same(old rope, rope)
  claim nobody_slid(old @roost, @roost)
  claim every other: Warbler { other == warbler or is_untouched(other, old self, self) }
  claim is_reported_truly(warbler, old news, news, old self, self)
  claim every other: Warbler {
    other == warbler or news_of(other, news) == news_of(other, old news)
  }

  match @roost.place(warbler) {
    :perched(spot) => @ride(warbler, spot, edit rope, edit news)
    :flying => @fly(warbler, edit rope, edit news)
  }
}

fn Flock.turn_and_shuffle(edit self, edit rope: Rope) {
  claim @roost.history == old @roost.history
  claim feel_the_same(old rope, rope)
  claim moved_a_step_at_most(old @roost, @roost)
  claim every warbler: Warbler { @is_perched(warbler) == (old self).is_perched(warbler) }
  claim every warbler: Warbler { identical(@posture(warbler), (old self).posture(warbler)) }
  claim every warbler: Warbler { @strength(warbler) == (old self).strength(warbler) }
  claim every warbler: Warbler { @passage(warbler) == (old self).passage(warbler) }
  claim every warbler: Warbler { @mealworm(warbler) == (old self).mealworm(warbler) }

  for edit bird in @birds { bird.facing = walk(bird.facing, bird.flight.heading, 14.0) }
  @ticks += 1
  if @ticks % ticks_per_step == 0 {
    seating.make_room(edit @roost, edit @arriving)
    rope.carry(loads(@roost))
  }
}

fn Flock.ride(edit self, warbler: Warbler, spot: Spot, edit rope: Rope, edit news: List<News>) {
  proved require @passage(warbler) == :aboard

  edit bird = @birds[Int(warbler)]
  bird.posture.ride(rope.point_at(spot), rope.acceleration_at(spot), warbler.reach)
  effort = bird.effort()
  bird.strength = bird.strength.after(effort)
  if effort == :eating { bird.mealworm -= 1 }
  (shaking, condition) = (bird.posture.shaking(), bird.strength.condition())
  if @roost.shake(warbler, shaking, condition) {
    bird.flight = Flight(bird.posture.bob(), bird.flight.heading, edit @rng)
    if condition == :rested { bird.passage = :flown_on(0) }
    rope.kick(spot, takeoff_kick * F64(warbler.grams))
    news.push(:let_go(warbler, shaking, condition))
  }
}

fn Flock.fly(edit self, warbler: Warbler, edit rope: Rope, edit news: List<News>) {
  proved require not @is_perched(warbler)

  if @bird(warbler).passage is :flown_on(ticks_ago) {
    @birds[Int(warbler)].stay_away(ticks_ago + 1, edit @rng)
    return
  }

  @birds[Int(warbler)].strength = @bird(warbler).strength.after(:flying)
  if @aim(warbler) is some(spot) {
    @come_in(warbler, spot, edit rope, edit news)
    return
  }

  edit flight = @birds[Int(warbler)].flight
  flight.circle()
  if flight.is_done_circling() {
    @arriving.push(Seat { bird: warbler, spot: seating.choose_spot(@roost, edit @rng) })
  }
}

fn Flock.come_in(edit self, warbler: Warbler, spot: Spot, edit rope: Rope, edit news: List<News>) {
  edit bird = @birds[Int(warbler)]
  is_clear = @roost.has_room(warbler, spot) and rope.speed_at(spot).abs() < landing_speed
  bird.flight.approach(rope.point_at(spot), is_clear)
  if bird.flight.drop < 1.0 { return }

  gap = seating.gap_width_at(@roost, spot)
  if @roost.land(warbler, spot) {
    is_new = bird.passage == :newcomer
    bird.passage = :aboard
    bird.posture = Posture(rope.point_at(spot))
    @arriving.retain(seat => seat.bird != warbler)
    rope.kick(spot, landing_kick * F64(warbler.grams))
    news.push(:landed(warbler, gap, is_new))
  }
}
