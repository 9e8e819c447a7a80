// Everything that moves, and the order that it moves in. It knows nothing about the page.
import random
import ./flock {
  Flock, adds_what_happened, first_roost, held_its_head, is_reported_truly, loads,
  nobody_endures_too_much, obeys_every_rule, only_the_shaken_left, tells_what_happened,
  tells_only_of_the_shaken, was_only_fed,
}
import ./hook { Hook, Pluck }
import ./logbook { Feat, Logbook, gives_no_more_credit, writes_down }
import ./motion { Vector, tick, ticks_per_second }
import ./news { News }
import ./pose { Pose, flying_pose, perched_pose }
import ./roost { Spot, moved_a_step_at_most, nobody_swapped }
import ./rope { Rope, Tension }
import ./ship { Sea, Ship, left_eye, right_eye }
import ./warblers { Warbler }

const first_tension = 15
const full_tin = 12

// For this long after the line was last handled, what happens is the birdwatcher's own doing.
const ticks_of_credit = 5 * ticks_per_second

pub type World {
  pub readonly seconds: F64 = 0.0,
  pub readonly ship: Ship,
  pub readonly rope: Rope,
  pub readonly flock: Flock,
  pub readonly hook: Hook = Hook(),
  pub readonly logbook: Logbook = Logbook(),
  // How many mealworms are left.
  pub readonly tin: Int = full_tin,
  // Time that has passed, and is too short to make a tick.
  spare_seconds: F64 = 0.0,
  // The ticks since the line was last handled, or none if it never has been.
  idle_ticks: Int? = none,
}
  // Only time moves a bird. Apart from a mealworm in its beak, whatever the birdwatcher does has to
  // reach it through the line.
  claim every method except [advance, step, feed] { identical(@flock, old @flock) }
  // Only feeding changes the tin or hands out a mealworm, and the tin can't be overdrawn.
  claim 0 <= @tin <= 12
  claim every method except [feed] { @tin == old @tin }
  claim every method except [feed] {
    every warbler: Warbler { @flock.mealworm(warbler) <= (old @flock).mealworm(warbler) }
  }
  claim every method except [advance] { only_the_shaken_left(old @flock, @flock) }
  claim nobody_endures_too_much(@flock)
  // Nothing that the birdwatcher does sets the clock back.
  claim every method except [advance, step] { identical(@seconds, old @seconds) }
  // Only time adds to the logbook, and neither a feat nor a kind that's been seen off is taken
  // back.
  claim every method except [advance, step] { identical(@logbook, old @logbook) }
  claim every method {
    every feat in old @logbook.feats { @logbook.feats.has(feat) }
  }
  claim every method {
    every kind in old @logbook.seen_off { @logbook.seen_off.has(kind) }
  }
  // The line is being handled while the hook is on it and when its tension changes, and only then.
  claim if @hook.job != :resting { @idle_ticks == 0 }
  claim every method except [advance, step] {
    if @hook.job != :resting or @rope.tension != old @rope.tension {
      @idle_ticks == 0
    } else {
      @idle_ticks == old @idle_ticks
    }
  }
  // The weather earns nothing, before the line is first handled or once it's been left alone.
  claim if @idle_ticks is none {
    every feat: Feat { not @logbook.gives_credit_for(feat) }
  }
  claim if @idle_ticks is none {
    every kind: Warbler { not @logbook.seen_off.has(kind) }
  }
  claim every method {
    if (old self).is_left_alone() { gives_no_more_credit(old @logbook, @logbook) }
  }
  // A bird that has just shuffled has its feet a step behind, until the next tick.
  claim every warbler: Warbler { @flock.stands_within(1, warbler, @rope) }

pub fn World.new(sea: Sea, seed: Int) -> World {
  claim result.tin == 12
  claim every warbler: Warbler { result.flock.mealworm(warbler) == 0 }

  var rng = random.new(seed)
  roost = first_roost(edit rng)
  rope = Rope(left_eye, right_eye, first_tension, loads(roost))
  flock = Flock(roost, rope, rng)
  World { ship: Ship(sea), rope, flock }
}

spec fn World.was_handled_within(self, ticks: Int) -> Bool {
  @idle_ticks is some(idle) and idle <= ticks
}

// Even the next tick will come more than five seconds after any handling.
spec fn World.is_left_alone(self) -> Bool { not @was_handled_within(5 * 240 - 1) }

pub fn World.pose(self, warbler: Warbler) -> Pose {
  claim result.warbler == warbler
  claim (result.wingbeat is none) == @flock.is_perched(warbler)

  match @flock.roost.place(warbler) {
    :perched(spot) => perched_pose(@flock.bird(warbler), spot, @rope)
    :flying => flying_pose(@flock.bird(warbler))
  }
}

// Where a perched bird's head is to be drawn depends only on the point that it's held over, and on
// which way it's facing.
pub proof fn a_held_head_is_posed_still(before: World, after: World, warbler: Warbler) {
  require before.flock.is_perched(warbler), after.flock.is_perched(warbler)
  require identical(before.flock.posture(warbler).anchor, after.flock.posture(warbler).anchor)
  require identical(before.flock.bird(warbler).facing, after.flock.bird(warbler).facing)

  claim identical(before.pose(warbler).head, after.pose(warbler).head)
}

// They come in the order to draw them, from back to front. One that's out of sight has none.
pub fn World.poses(self) -> List<Pose> {
  Warbler.all
    .map(warbler => @pose(warbler))
    .filter(pose => pose.is_in_sight())
    .sorted_by(pose => Int(pose.layer))
}

// The bird whose body or head is at a point, or nearly. Of two, it's the one in front.
pub fn World.bird_at(self, point: Vector) -> Warbler? {
  @poses().last_where(pose => pose.covers(point)).map(pose => pose.warbler)
}

pub fn World.set_sea(edit self, sea: Sea) { @ship.sea = sea }

pub fn World.set_tension(edit self, tension: Tension) {
  if tension != @rope.tension { @idle_ticks = 0 }
  @rope.tension = tension
}

pub fn World.pluck(edit self, spot: Spot, pluck: Pluck) {
  @hook.pluck(@rope, spot, pluck)
  @idle_ticks = 0
}

pub fn World.lift(edit self, spot: Spot) {
  @hook.lift(@rope, spot)
  @idle_ticks = 0
}

pub fn World.lower(edit self) { @hook.lower() }

pub fn World.start_drag(edit self, x: F64, distance: F64, late: F64 = 0.0) {
  @hook.start_drag(@rope, x, distance, late: late)
  @idle_ticks = 0
}

pub fn World.move_drag(edit self, x: F64, distance: F64) { @hook.move_drag(x, distance) }

pub fn World.let_go(edit self) { @hook.let_go() }

pub fn World.can_feed(self, warbler: Warbler) -> Bool {
  claim result
    == not (@tin == 0
      or @flock.mealworm(warbler) > 0
      or @flock.strength(warbler).parts == 100 * 480
      or @flock.passage(warbler) is :flown_on(_))

  @tin > 0 and @flock.bird(warbler).would_take_a_mealworm()
}

// Returns whether the bird was given a mealworm.
pub fn World.feed(edit self, warbler: Warbler) -> Bool {
  claim result == (old self).can_feed(warbler)
  claim if result {
    @tin == old @tin - 1 and was_only_fed(warbler, old @flock, @flock)
  }

  claim if not result { identical(self, old self) }

  // It leaves the line, the logbook and the time since the line was handled as they are.
  claim identical(self, World { ..old self, flock: @flock, tin: @tin })

  if not @can_feed(warbler) { return false }
  @tin -= 1
  @flock.give_mealworm(warbler)
  true
}

// Lets time pass, and returns who let go and who landed meanwhile.
pub fn World.advance(edit self, seconds: F64) -> List<News> {
  claim tells_what_happened(result, old @flock, @flock)
  claim tells_only_of_the_shaken(result)
  claim writes_down(result, old @logbook, @logbook)

  var news = List<News>()
  @spare_seconds += seconds
  while @spare_seconds >= tick {
    invariant tells_only_of_the_shaken(news)
    invariant writes_down(news, old @logbook, @logbook)
    invariant if (old self).is_left_alone() {
      @is_left_alone() and gives_no_more_credit(old @logbook, @logbook)
    }

    @spare_seconds -= tick
    @step(edit news)
  }

  news
}

fn World.step(edit self, edit news: List<News>) {
  // The rope here is the one that's drawn after this tick.
  claim every warbler: Warbler { obeys_every_rule(warbler, old @flock, @flock, @rope) }
  claim every warbler: Warbler { held_its_head(warbler, old @flock, @flock, @rope) }

  // Nothing but sitting with its head held still does a bird any good.
  claim every warbler: Warbler {
    if @flock.strength(warbler).parts > (old @flock).strength(warbler).parts {
      (old @flock).is_perched(warbler) and @flock.posture(warbler).is_steady()
    }
  }

  // Beyond what resting gives, a bird gains no more than its own mealworm loses, reckoning a whole
  // one at 20 points. So no mealworm adds more than that, or adds to another bird.
  claim every warbler: Warbler {
    spec gain = @flock.strength(warbler).parts - (old @flock).strength(warbler).parts
    spec eaten = (old @flock).mealworm(warbler) - @flock.mealworm(warbler)
    (gain - 1) * (4 * 240) <= eaten * (20 * 480)
  }

  // No bird sets out to sea unless it's fit to, and was shaken off the line.
  claim every warbler: Warbler {
    if @flock.bird(warbler).has_flown_on() and not (old @flock).bird(warbler).has_flown_on() {
      (old @flock).is_perched(warbler)
        and @flock.strength(warbler).points() >= 80
        and @flock.posture(warbler).shaking() > 0
    }
  }

  claim moved_a_step_at_most(old @flock.roost, @flock.roost)
  claim nobody_swapped(old @flock.roost, @flock.roost)
  claim adds_what_happened(old news, news, old @flock, @flock)
  claim if tells_only_of_the_shaken(old news) { tells_only_of_the_shaken(news) }
  claim every warbler: Warbler {
    is_reported_truly(warbler, old news, news, old @flock, @flock)
  }

  claim if @hook.job == :resting { @idle_ticks == (old @idle_ticks).map(ticks => ticks + 1) }
  claim if (old self).is_left_alone() { @is_left_alone() }

  // The logbook sees every tick, as that tick leaves the flock.
  claim identical(
    @logbook,
    (old @logbook).noted(news[(old news).size..], @seconds, @flock, @was_handled_within(5 * 240)),
  )

  told = news.size
  @seconds += tick
  @ship.step()
  @hook.step(@rope)
  prove if (old self).is_left_alone() { @hook.job == :resting }
  @rope.step(@ship.carry(left_eye), @ship.carry(right_eye), @hook.grip())
  @flock.step(edit @rope, edit news)
  @idle_ticks = if @hook.job == :resting { @idle_ticks.map(ticks => ticks + 1) } else { 0 }
  is_own_doing = @idle_ticks is some(ticks) and ticks <= ticks_of_credit
  @logbook.note(news[told..], @seconds, @flock, is_own_doing)
}
