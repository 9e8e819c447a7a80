// The weather: how it moves the deck, and that a swell leaves the birds in peace.
import random
import ./roost { Roost, line_length }
import ./warblers { Warbler }
import ./world { Seed, World, seated_world }

// The greatest roll in half a minute, and the most that an end of the line moves in one tick.
fn extremes(sea: Sea) -> (F64, F64) {
  var ship = Ship(sea), most_roll = 0.0, most_move = 0.0
  for _ in 0..30 * 240 {
    before = ship.carry(left_eye)
    ship.step()
    most_roll = max(most_roll, ship.roll().abs())
    most_move = max(most_move, (ship.carry(left_eye) - before).length())
  }

  (most_roll, most_move)
}

test "the deck is still in a calm, and rolls more as the sea gets up" {
  expect extremes(:calm) == (0.0, 0.0)
  expect 1.0 < extremes(:swell).0 <= 1.3
  expect 3.0 < extremes(:gale).0 <= 3.9
}

test "even a gale moves the line's ends smoothly" { expect extremes(:gale).1 < 1.0 }

// Tests can try only a few seatings, so they ask for room to spare. A change that brought any bird
// near to leaving in these would probably unseat one in some other.
fn World.expect_peace(edit self, seconds: Int) {
  expect @flock.roost.perched_count() == 12
  for _ in 0..seconds * 4 {
    expect @advance(0.25) == []
    for warbler in Warbler.all {
      expect @flock.shaking(warbler) is some(shaking) and shaking <= warbler.usual_tolerance / 2
    }
  }
}

test "the swell alone unseats nobody, whatever seating the visit starts with" (seed: Seed) {
  set_time_limit(120s)
  var world = World(:swell, seed)
  world.expect_peace(30)
}

// The swell's three waves have rates of 1.05, 1.4 and 1.67, so together they repeat in 629 seconds.
test "the swell alone unseats nobody, in a whole cycle of its waves" {
  set_time_limit(120s)
  var world = World(:swell, each(1, 2, 3))
  world.expect_peace(640)
}

// A visit starts with the birds evenly spaced, but landings can leave them bunched.
test "the swell alone unseats nobody, with the flock crowded to the ends" (seed: Seed) {
  set_time_limit(120s)
  var rng = random.new(seed), roost = Roost(), edge = 0
  on_the_left = rng.below(13)
  for i, bird in rng.sample(Warbler.all, 12) {
    if i == on_the_left {
      edge += line_length - Warbler.all.sum(warbler => warbler.width)
    }

    expect roost.land(bird, edge + bird.width / 2)
    edge += bird.width
  }

  first_tension = World(:swell, seed).rope.tension
  var world = seated_world(:swell, first_tension, roost, rng)
  world.expect_peace(30)
}
