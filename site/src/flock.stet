// The birds in motion. Whether each is perched or flying is the roost's to say, and only the
// roost's.
import random { Rng }
import ./posture { Posture }
import ./roost { Roost, line_length }
import ./rope { Load, Rope }
import ./seating
import ./warblers { Warbler }

pub data Bird {
  key warbler: Warbler,
  // This is 1 for a bird that faces right, and -1 for one that faces left.
  facing: F64,
  posture: Posture,
}

pub type Flock { pub readonly roost: Roost, pub readonly birds: List<Bird> }

// Seats the birds evenly, in an order that's different each time.
pub fn first_roost(edit rng: Rng) -> Roost {
  space = (line_length - Warbler.all.sum(bird => bird.width)) / Warbler.all.size
  var roost = Roost(), edge = space / 2
  for bird in rng.sample(Warbler.all, Warbler.all.size) {
    if not roost.land(bird, edge + bird.width / 2) { panic("the line is too short for the flock") }
    edge += bird.width + space
  }

  roost
}

pub fn loads(roost: Roost) -> List<Load> {
  seating.seats_taken(roost).map(seat => Load { spot: seat.spot, grams: seat.bird.grams })
}

pub fn Flock.new(roost: Roost, rope: Rope, edit rng: Rng) -> Flock {
  var birds = List<Bird>()
  for warbler in Warbler.all {
    spot = if roost.place(warbler) is :perched(at) { at } else { 0 }
    facing = if rng.chance(0.5) { 1.0 } else { -1.0 }
    birds.push(Bird { warbler, facing, posture: Posture(rope.point_at(spot)) })
  }

  Flock { roost, birds }
}

pub fn Flock.bird(self, warbler: Warbler) -> read Bird { @birds[Int(warbler)] }

pub fn Flock.step(edit self, rope: Rope) {
  for edit bird in @birds {
    if @roost.place(bird.warbler) is :perched(spot) {
      bird.posture.ride(rope.point_at(spot), rope.acceleration_at(spot), bird.warbler.reach)
    }
  }
}
