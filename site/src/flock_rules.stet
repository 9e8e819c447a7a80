// The flock's rules, as its claims and the world's state them. None of this runs. It's a second
// opinion on flock.stet, so it has its own figures, and mustn't be given the code's constants.
part of flock

pub spec fn Flock.is_perched(self, warbler: Warbler) -> Bool { @roost.place(warbler) != :flying }

pub spec fn Flock.posture(self, warbler: Warbler) -> Posture { @birds[Int(warbler)].posture }

pub spec fn Flock.strength(self, warbler: Warbler) -> Strength { @birds[Int(warbler)].strength }

pub spec fn Flock.condition(self, warbler: Warbler) -> Condition { @strength(warbler).condition() }

pub spec fn Flock.passage(self, warbler: Warbler) -> Passage { @birds[Int(warbler)].passage }

pub spec fn Flock.mealworm(self, warbler: Warbler) -> Int { @birds[Int(warbler)].mealworm }

// The bird has a whole mealworm, and nothing else about it or the flock has changed.
pub spec fn was_only_fed(warbler: Warbler, before: Flock, after: Flock) -> Bool {
  identical(after, Flock { ..before, birds: after.birds })
    and identical(after.bird(warbler), Bird { ..before.bird(warbler), mealworm: 4 * 240 })
    and every other: Warbler { other == warbler or is_untouched(other, before, after) }
}

// Whoever was perched before and is flying after was being shaken by more than its tolerance.
pub spec fn only_the_shaken_left(before: Flock, after: Flock) -> Bool {
  every warbler: Warbler {
    if before.is_perched(warbler) and not after.is_perched(warbler) {
      after.posture(warbler).shaking() > warbler.tolerance(after.condition(warbler))
    }
  }
}

// The same, of every takeoff in the news. A flying bird's tolerance goes on changing, so over
// several ticks only the news has the one that it had when it let go.
pub spec fn tells_only_of_the_shaken(news: [News]) -> Bool {
  every item in news {
    if item is :let_go(warbler, shaking, condition) { shaking > warbler.tolerance(condition) }
  }
}

// No bird is still on the line with more shaking than it tolerates.
pub spec fn nobody_endures_too_much(flock: Flock) -> Bool {
  every warbler: Warbler {
    if flock.is_perched(warbler) {
      flock.posture(warbler).shaking() <= warbler.tolerance(flock.condition(warbler))
    }
  }
}

// If the bird is perched, its feet are on the line, no farther than this from its spot.
pub spec fn Flock.stands_within(self, millimeters: Int, warbler: Warbler, rope: Rope) -> Bool {
  :perched(spot) = @roost.place(warbler) else return true
  any near: Spot {
    (near - spot).abs() <= millimeters and identical(@posture(warbler).feet, rope.point_at(near))
  }
}

// All that one tick may do to one bird. A new rule about that goes in this list, and is then
// claimed of each turn, of the flock's step and of the world's.
pub spec fn obeys_every_rule(warbler: Warbler, before: Flock, after: Flock, rope: Rope) -> Bool {
  obeys_riding_rule(warbler, before, after, rope)
    and obeys_strength_rule(warbler, before, after)
    and obeys_eating_rule(warbler, before, after)
    and obeys_flying_on_rule(warbler, before, after)
}

// A perched bird rides the line at its own spot and with its own reach, and stays if and only if it
// can tolerate that in the condition that the tick leaves it in. One that lands starts out at ease.
spec fn obeys_riding_rule(warbler: Warbler, before: Flock, after: Flock, rope: Rope) -> Bool {
  posture = after.posture(warbler)
  if before.roost.place(warbler) is :perched(spot) {
    (feet, acceleration) = (rope.point_at(spot), rope.acceleration_at(spot))
    identical(posture, before.posture(warbler).ridden(feet, acceleration, warbler.reach))
      and after.is_perched(warbler)
        == (posture.shaking() <= warbler.tolerance(after.condition(warbler)))
  } else if after.is_perched(warbler) {
    posture.shaking() == 0 and posture.is_steady() and identical(posture.anchor, posture.feet)
  } else {
    identical(posture, before.posture(warbler))
  }
}

// A bird gains by resting and eating, and loses by stretching and flying. A point is 480 parts, and
// a second is 240 ticks.
spec fn obeys_strength_rule(warbler: Warbler, before: Flock, after: Flock) -> Bool {
  (was, now) = (before.strength(warbler).parts, after.strength(warbler).parts)
  if before.passage(warbler) is :flown_on(_) {
    now == if after.passage(warbler) == :newcomer { 10 * 480 } else { was }
  } else if not before.is_perched(warbler) {
    now == max(was - 2 * 480 / 240, 0)
  } else if after.posture(warbler).is_steady() {
    bite = if before.mealworm(warbler) > 0 { 20 * 480 / (4 * 240) } else { 0 }
    now == min(was + 480 / (2 * 240) + bite, 100 * 480)
  } else {
    now == max(was - 480 / 240, 0)
  }
}

// A bird takes a bite in each tick that it's perched with its head still, and otherwise keeps what
// it has. A newcomer brings nothing with it.
spec fn obeys_eating_rule(warbler: Warbler, before: Flock, after: Flock) -> Bool {
  (had, has) = (before.mealworm(warbler), after.mealworm(warbler))
  if before.bird(warbler).has_flown_on() and after.passage(warbler) == :newcomer {
    has == 0
  } else if before.is_perched(warbler) and after.posture(warbler).is_steady() {
    has == max(had - 1, 0)
  } else {
    has == had
  }
}

// A bird flies on just when it lets go while rested. Its kind is away for fifteen seconds, and then
// has a newcomer, which is new until it lands.
spec fn obeys_flying_on_rule(warbler: Warbler, before: Flock, after: Flock) -> Bool {
  (passage, is_perched) = (after.passage(warbler), after.is_perched(warbler))
  match before.passage(warbler) {
    :aboard => if before.is_perched(warbler)
        and not is_perched
        and after.condition(warbler) == :rested {
      passage == :flown_on(0)
    } else {
      passage == :aboard
    }
    :flown_on(ticks) => not is_perched
      and if ticks + 1 < 15 * 240 {
        passage is :flown_on(later) and later == ticks + 1
      } else {
        passage == :newcomer
      }
    :newcomer => passage == if is_perched { Passage.aboard } else { Passage.newcomer }
  }
}

// A perched bird's feet stay on the line. If it was steady, its head holds still while that spot of
// the line is within its own reach, and it loses its steadiness once that's out of reach.
pub spec fn held_its_head(warbler: Warbler, before: Flock, after: Flock, rope: Rope) -> Bool {
  :perched(spot) = before.roost.place(warbler) else return true
  (was, now) = (before.posture(warbler), after.posture(warbler))
  stretch = (was.anchor - rope.point_at(spot)).length()
  identical(now.feet, rope.point_at(spot))
    and if stretch > warbler.reach {
      not now.is_steady()
    } else if was.is_steady() {
      now.is_steady() and identical(now.anchor, was.anchor)
    } else {
      true
    }
}

// The news has an item for each takeoff and each landing, in order, and nothing else.
pub spec fn tells_what_happened(news: [News], before: Flock, after: Flock) -> Bool {
  after.roost.history == before.roost.history + news.map(item => item.change())
}

// The same, of the items that have been added to the earlier news.
pub spec fn adds_what_happened(earlier: [News], news: [News], before: Flock, after: Flock) -> Bool {
  earlier.is_prefix_of(news) and tells_what_happened(news[earlier.size..], before, after)
}

// What one tick adds to the news of one bird. This goes by where the bird was and is, and not by
// the roost's history.
pub spec fn is_reported_truly(
  warbler: Warbler,
  earlier: [News],
  news: [News],
  before: Flock,
  after: Flock,
) -> Bool {
  (known, told) = (news_of(warbler, earlier), news_of(warbler, news))
  match (before.is_perched(warbler), after.is_perched(warbler)) {
    (true, false) => told
      == known + [News.let_go(warbler, after.posture(warbler).shaking(), after.condition(warbler))]
    (false, true) => told.last() is some(:landed(_, gap, _))
      and gap >= warbler.width
      and told == known + [News.landed(warbler, gap, before.passage(warbler) == :newcomer)]
    else => told == known
  }
}

spec fn nobody_slid(before: Roost, after: Roost) -> Bool {
  every bird: Warbler {
    if before.place(bird) is :perched(from) and after.place(bird) is :perched(to) { from == to }
  }
}

spec fn is_untouched(warbler: Warbler, before: Flock, after: Flock) -> Bool {
  after.roost.place(warbler) == before.roost.place(warbler)
    and identical(after.bird(warbler), before.bird(warbler))
}
