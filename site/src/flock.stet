// The birds in motion. Whether each is perched or flying is the roost's to say, and only the
// roost's. The rules that the claims here name are stated in flock_rules.stet.
import random { Rng }
import ./bird { Bird, Passage }
import ./flight { Flight }
import ./motion { ticks_per_second, walk }
import ./news { News, news_of }
import ./posture { Posture }
import ./roost { Roost, Spot, line_length, moved_a_step_at_most, nobody_swapped }
import ./rope { Load, Rope, feel_the_same }
import ./seating { Seat }
import ./strength { Condition, Strength, bites_per_mealworm }
import ./warblers { Warbler }

part flock_rules

const first_strength = 40

// How hard a bird shoves the line as it leaves and as it lands, for each gram that it weighs.
const takeoff_kick = 50.0
const landing_kick = 11.0

// A bird won't drop onto a line that's moving faster than this.
const landing_speed = 220.0

// A bird shuffles along the line in steps of a millimeter.
const steps_per_second = 80
const ticks_per_step = ticks_per_second / steps_per_second

pub table Activity | label: Str {
  steady           | "Head held still"
  out_of_reach     | "Out of reach"
  circling         | "Circling"
  waiting          | "Waiting for a gap"
  landing          | "Coming in to land"
  flown_on         | "Flown on"
}

pub type Flock {
  pub readonly roost: Roost,
  pub readonly birds: List<Bird>,
  // The flying birds that have chosen where to land.
  arriving: List<Seat> = [],
  ticks: Int = 0,
  rng: Rng,
}
  claim @birds.size == Warbler.all.size
  claim every i, bird in @birds { Int(bird.warbler) == i }
  claim every seat in @arriving { @roost.place(seat.bird) == :flying }
  claim every bird in @birds {
    bird.passage == :aboard or @roost.place(bird.warbler) == :flying
  }
  claim every bird in @birds {
    if bird.passage is :flown_on(ticks) {
      0 <= ticks < 15 * 240 and bird.strength.condition() == :rested
    }
  }

// Seats the birds evenly, in an order that's different each time.
pub fn first_roost(edit rng: Rng) -> Roost {
  space = (line_length - Warbler.all.sum(bird => bird.width)) / Warbler.all.size
  var roost = Roost(), edge = space / 2
  for bird in rng.sample(Warbler.all, Warbler.all.size) {
    if not roost.land(bird, edge + bird.width / 2) { panic("the line is too short for the flock") }
    edge += bird.width + space
  }

  roost
}

pub fn loads(roost: Roost) -> List<Load> {
  seating.seats_taken(roost).map(seat => Load { spot: seat.spot, grams: seat.bird.grams })
}

pub fn Flock.new(roost: Roost, rope: Rope, take rng: Rng) -> Flock {
  claim every warbler: Warbler { result.posture(warbler).shaking() == 0 }
  claim every warbler: Warbler { result.stands_within(0, warbler, rope) }
  claim every bird in result.birds { bird.strength.parts == 40 * 480 and bird.passage == :aboard }
  claim every bird in result.birds { bird.mealworm == 0 }

  var birds = List<Bird>()
  for done, warbler in Warbler.all {
    invariant birds.size == done
    invariant every other: Warbler {
      if Int(other) < done and roost.place(other) is :perched(at) {
        identical(birds[Int(other)].posture.feet, rope.point_at(at))
      }
    }

    feet = rope.point_at(if roost.place(warbler) is :perched(spot) { spot } else { 0 })
    facing = if rng.chance(0.5) { 1.0 } else { -1.0 }
    birds.push(Bird {
      warbler,
      facing,
      posture: Posture(feet),
      flight: Flight(feet, facing, edit rng),
      strength: Strength(first_strength),
    })
  }

  Flock { roost, birds, rng }
}

pub fn Flock.bird(self, warbler: Warbler) -> read Bird { @birds[Int(warbler)] }

// Where a flying bird means to land, once it has chosen.
fn Flock.aim(self, warbler: Warbler) -> Spot? {
  @arriving.first_where(seat => seat.bird == warbler).map(seat => seat.spot)
}

pub fn Flock.activity(self, warbler: Warbler) -> Activity {
  if @roost.place(warbler) != :flying {
    return if @bird(warbler).posture.is_steady() { :steady } else { :out_of_reach }
  }

  if @bird(warbler).has_flown_on() { return :flown_on }
  spot = @aim(warbler) else return :circling
  if @roost.has_room(warbler, spot) { :landing } else { :waiting }
}

pub fn Flock.is_eating(self, warbler: Warbler) -> Bool {
  claim result
    == (@is_perched(warbler) and @posture(warbler).is_steady() and @mealworm(warbler) > 0)

  @roost.place(warbler) != :flying and @bird(warbler).effort() == :eating
}

pub fn Flock.give_mealworm(edit self, warbler: Warbler) {
  @birds[Int(warbler)].mealworm = bites_per_mealworm
}

// This is none for a flying bird, which nothing shakes.
pub fn Flock.shaking(self, warbler: Warbler) -> Int? {
  if @roost.place(warbler) == :flying { none } else { @bird(warbler).posture.shaking() }
}

pub fn Flock.step(edit self, edit rope: Rope, edit news: List<News>) {
  claim only_the_shaken_left(old self, self)
  claim nobody_endures_too_much(self)
  claim every warbler: Warbler { @stands_within(1, warbler, rope) }
  claim every warbler: Warbler { obeys_every_rule(warbler, old self, self, rope) }
  claim moved_a_step_at_most(old @roost, @roost)
  claim nobody_swapped(old @roost, @roost)
  claim adds_what_happened(old news, news, old self, self)
  claim if tells_only_of_the_shaken(old news) { tells_only_of_the_shaken(news) }
  claim every warbler: Warbler { is_reported_truly(warbler, old news, news, old self, self) }

  @take_turns(edit rope, edit news)
  spec unshuffled = @roost
  @turn_and_shuffle(edit rope)

  // Each bird's feet are still at the spot that it had before it shuffled.
  prove every warbler: Warbler {
    if unshuffled.place(warbler) is :perched(spot) {
      identical(@posture(warbler).feet, rope.point_at(spot))
    }
  }
}

fn Flock.take_turns(edit self, edit rope: Rope, edit news: List<News>) {
  claim adds_what_happened(old news, news, old self, self)
  claim if tells_only_of_the_shaken(old news) { tells_only_of_the_shaken(news) }
  claim nobody_slid(old @roost, @roost)
  claim every warbler: Warbler { obeys_every_rule(warbler, old self, self, old rope) }
  claim every warbler: Warbler { @stands_within(0, warbler, old rope) }
  claim every warbler: Warbler { is_reported_truly(warbler, old news, news, old self, self) }
  claim feel_the_same(old rope, rope)

  for done, warbler in Warbler.all {
    invariant nobody_slid(old @roost, @roost)
    invariant feel_the_same(old rope, rope)
    invariant adds_what_happened(old news, news, old self, self)
    invariant every other: Warbler { is_reported_truly(other, old news, news, old self, self) }

    invariant every other: Warbler {
      if Int(other) < done {
        obeys_every_rule(other, old self, self, old rope) and @stands_within(0, other, old rope)
      }
    }

    invariant every other: Warbler {
      if Int(other) >= done { is_untouched(other, old self, self) }
    }

    @take_turn(warbler, edit rope, edit news)
  }
}

fn Flock.take_turn(edit self, warbler: Warbler, edit rope: Rope, edit news: List<News>) {
  claim obeys_every_rule(warbler, old self, self, old rope)
  claim @stands_within(0, warbler, old rope)
  claim adds_what_happened(old news, news, old self, self)
  claim if tells_only_of_the_shaken(old news) { tells_only_of_the_shaken(news) }
  claim feel_the_same(old rope, rope)
  claim nobody_slid(old @roost, @roost)
  claim every other: Warbler { other == warbler or is_untouched(other, old self, self) }
  claim is_reported_truly(warbler, old news, news, old self, self)
  claim every other: Warbler {
    other == warbler or news_of(other, news) == news_of(other, old news)
  }

  match @roost.place(warbler) {
    :perched(spot) => @ride(warbler, spot, edit rope, edit news)
    :flying => @fly(warbler, edit rope, edit news)
  }
}

fn Flock.turn_and_shuffle(edit self, edit rope: Rope) {
  claim @roost.history == old @roost.history
  claim feel_the_same(old rope, rope)
  claim moved_a_step_at_most(old @roost, @roost)
  claim every warbler: Warbler { @is_perched(warbler) == (old self).is_perched(warbler) }
  claim every warbler: Warbler { identical(@posture(warbler), (old self).posture(warbler)) }
  claim every warbler: Warbler { @strength(warbler) == (old self).strength(warbler) }
  claim every warbler: Warbler { @passage(warbler) == (old self).passage(warbler) }
  claim every warbler: Warbler { @mealworm(warbler) == (old self).mealworm(warbler) }

  for edit bird in @birds { bird.facing = walk(bird.facing, bird.flight.heading, 14.0) }
  @ticks += 1
  if @ticks % ticks_per_step == 0 {
    seating.make_room(edit @roost, edit @arriving)
    rope.carry(loads(@roost))
  }
}

fn Flock.ride(edit self, warbler: Warbler, spot: Spot, edit rope: Rope, edit news: List<News>) {
  proved require @passage(warbler) == :aboard

  edit bird = @birds[Int(warbler)]
  bird.posture.ride(rope.point_at(spot), rope.acceleration_at(spot), warbler.reach)
  effort = bird.effort()
  bird.strength = bird.strength.after(effort)
  if effort == :eating { bird.mealworm -= 1 }
  (shaking, condition) = (bird.posture.shaking(), bird.strength.condition())
  if @roost.shake(warbler, shaking, condition) {
    bird.flight = Flight(bird.posture.bob(), bird.flight.heading, edit @rng)
    if condition == :rested { bird.passage = :flown_on(0) }
    rope.kick(spot, takeoff_kick * F64(warbler.grams))
    news.push(:let_go(warbler, shaking, condition))
  }
}

fn Flock.fly(edit self, warbler: Warbler, edit rope: Rope, edit news: List<News>) {
  proved require not @is_perched(warbler)

  if @bird(warbler).passage is :flown_on(ticks_ago) {
    @birds[Int(warbler)].stay_away(ticks_ago + 1, edit @rng)
    return
  }

  @birds[Int(warbler)].strength = @bird(warbler).strength.after(:flying)
  if @aim(warbler) is some(spot) {
    @come_in(warbler, spot, edit rope, edit news)
    return
  }

  edit flight = @birds[Int(warbler)].flight
  flight.circle()
  if flight.is_done_circling() {
    @arriving.push(Seat { bird: warbler, spot: seating.choose_spot(@roost, edit @rng) })
  }
}

fn Flock.come_in(edit self, warbler: Warbler, spot: Spot, edit rope: Rope, edit news: List<News>) {
  edit bird = @birds[Int(warbler)]
  is_clear = @roost.has_room(warbler, spot) and rope.speed_at(spot).abs() < landing_speed
  bird.flight.approach(rope.point_at(spot), is_clear)
  if bird.flight.drop < 1.0 { return }

  gap = seating.gap_width_at(@roost, spot)
  if @roost.land(warbler, spot) {
    is_new = bird.passage == :newcomer
    bird.passage = :aboard
    bird.posture = Posture(rope.point_at(spot))
    @arriving.retain(seat => seat.bird != warbler)
    rope.kick(spot, landing_kick * F64(warbler.grams))
    news.push(:landed(warbler, gap, is_new))
  }
}
