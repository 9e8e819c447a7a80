// Who is on the line, and where. These are the page's rules, and the animation has to ask them
// before any bird takes off, lands or takes a step.
import ./strength { Condition }
import ./warblers { Warbler }

pub const line_length = 1140

// A place on the line, in millimeters from its left end. A bird's spot is where its middle is.
pub type Spot = Int where 0 <= it <= line_length

pub type Place = perched(spot: Spot) | flying

pub type Change = takeoff(Warbler) | landing(Warbler)

pub type Roost {
  spots: Map<Warbler, Spot> = Map(),
  // Every takeoff and landing so far, to prove the news against. It's never built.
  pub readonly history: ProofOnly<List<Change>> = proof_only([]),
}
  // No two birds overlap, and none hangs off an end.
  claim every bird, spot in @spots {
    every other, other_spot in @spots {
      bird == other or 2 * (spot - other_spot).abs() >= bird.width + other.width
    }
  }
  claim every bird, spot in @spots { bird.width <= 2 * spot <= 2 * line_length - bird.width }
  claim @spots.size == Warbler.all.count(bird => @spots.has(bird))
  // Shaking is the only way off the line, and landing is the only way onto it.
  claim every method except [shake] {
    every bird, _ in old @spots { @spots.has(bird) }
  }
  claim every method except [land] {
    every bird, _ in @spots { (old @spots).has(bird) }
  }
  claim every method except [shake, land] { @history == old @history }

// The line starts empty, with every bird in the air.
pub fn Roost.new() -> Roost { Roost {} }

pub fn Roost.place(self, bird: Warbler) -> Place {
  if @spots.get(bird) is some(spot) { :perched(spot) } else { :flying }
}

pub fn Roost.perched_count(self) -> Int {
  claim result == Warbler.all.count(bird => @place(bird) != :flying)

  @spots.size
}

// The rules' own measure of a gap: this bird, sitting at this spot, would be wholly on the line and
// wouldn't overlap any other.
spec fn Roost.would_fit(self, bird: Warbler, spot: Int) -> Bool {
  bird.width <= 2 * spot <= 2 * line_length - bird.width and every other, other_spot in @spots {
    other == bird or 2 * (spot - other_spot).abs() >= bird.width + other.width
  }
}

// Whoever is perched both times has moved by a millimeter at most.
pub spec fn moved_a_step_at_most(before: Roost, after: Roost) -> Bool {
  every bird: Warbler {
    if before.place(bird) is :perched(from) and after.place(bird) is :perched(to) {
      (to - from).abs() <= 1
    }
  }
}

// Both birds are perched, and in this order.
pub spec fn Roost.is_left_of(self, bird: Warbler, other: Warbler) -> Bool {
  @place(bird) is :perched(spot) and @place(other) is :perched(other_spot) and spot < other_spot
}

pub spec fn nobody_swapped(before: Roost, after: Roost) -> Bool {
  every bird: Warbler {
    every other: Warbler {
      not (before.is_left_of(bird, other) and after.is_left_of(other, bird))
    }
  }
}

pub fn Roost.has_room(self, bird: Warbler, spot: Spot) -> Bool {
  claim result == @would_fit(bird, spot)

  (from, to) = (spot - bird.width / 2, spot + bird.width / 2)
  if from < 0 or to > line_length { return false }
  @spots.all(
    (other, at) => other == bird or at + other.width / 2 <= from or to <= at - other.width / 2
  )
}

// Tells a bird how hard it's being shaken, and returns whether it lets go.
pub fn Roost.shake(edit self, bird: Warbler, shaking: Int, condition: Condition) -> Bool {
  claim result == (old @place(bird) != :flying and shaking > bird.tolerance(condition))
  claim @place(bird) == if result { Place.flying } else { old @place(bird) }
  claim @history == if result { old @history + [Change.takeoff(bird)] } else { old @history }
  claim every other: Warbler { other == bird or @place(other) == old @place(other) }

  if shaking <= bird.tolerance(condition) { return false }
  if @spots.swap_remove(bird) is none { return false }
  @history = proof_only(@history + [Change.takeoff(bird)])
  proof count_differs_at(Warbler.all, Int(bird), b => @spots.has(b), b => (old @spots).has(b))
  true
}

// Returns whether the bird could land there.
pub fn Roost.land(edit self, bird: Warbler, spot: Spot) -> Bool {
  claim result == (old @place(bird) == :flying and old @would_fit(bird, spot))
  claim @place(bird) == if result { Place.perched(spot) } else { old @place(bird) }
  claim @history == if result { old @history + [Change.landing(bird)] } else { old @history }
  claim every other: Warbler { other == bird or @place(other) == old @place(other) }

  if @spots.has(bird) or not @has_room(bird, spot) { return false }
  @spots[bird] = spot
  @history = proof_only(@history + [Change.landing(bird)])
  proof count_differs_at(Warbler.all, Int(bird), b => @spots.has(b), b => (old @spots).has(b))
  true
}

// Moves a perched bird a millimeter toward its goal, unless a neighbor or an end is in the way.
pub fn Roost.shuffle(edit self, bird: Warbler, goal: Spot) {
  claim if old @place(bird) is :perched(spot) {
    spec next = if goal > spot { spot + 1 } else if goal < spot { spot - 1 } else { spot }
    @spots.get(bird) == some(if old @would_fit(bird, next) { next } else { spot })
  }

  claim every other: Warbler { other == bird or @place(other) == old @place(other) }

  // Nobody ever ends up on the far side of a neighbor.
  claim every left, left_spot in old @spots {
    every right, right_spot in old @spots {
      if left_spot < right_spot { (@spots.get(left) else 0) < (@spots.get(right) else 0) }
    }
  }

  spot = @spots.get(bird) else return
  next = spot + (goal - spot).clamp(-1, 1)
  if @has_room(bird, next) { @spots[bird] = next }
}
