// Works out where each part of a bird is to be drawn.
import ./bird { Bird }
import ./motion { Vector }
import ./roost { Spot }
import ./rope { Rope }
import ./strength { Condition, bites_per_mealworm }
import ./warblers { Warbler }

// The drawing is of a bird that's this wide, and is scaled for the others.
const drawn_width = 76.0

// These are measured on that drawing, which faces right.
const body_over_feet = Vector { x: -1.0, y: -39.0 }
const head_over_body = Vector { x: 11.0, y: -23.0 }

// A bird that's beyond the ship passes behind the line.
pub type Layer = beyond | far | perched | near

// The angles are in degrees.
pub data Pose {
  key warbler: Warbler,
  size: F64,
  facing: F64,
  body: Vector,
  head: Vector,
  feet: List<Vector> = [],
  pitch: F64 = 0.0,
  tail: F64 = 0.0,
  wing_lift: F64 = 0.0,
  // A flying bird's wings are spread, and this runs from 1, straight up, to -1, straight down.
  wingbeat: F64? = none,
  condition: Condition = :tired,
  is_drowsy: Bool = false,
  // How much of a mealworm is in its beak, from 0 to 1.
  mealworm: F64 = 0.0,
  layer: Layer = :perched,
}

// Turns a measurement on the drawing into one on this bird.
pub fn Pose.scaled(self, offset: Vector) -> Vector {
  Vector { x: offset.x * @facing, y: offset.y } * @size
}

// A point on the body, which tilts with it.
pub fn Pose.on_body(self, offset: Vector) -> Vector { @body + @scaled(offset.rotated(@pitch)) }

pub fn Pose.is_in_sight(self) -> Bool { @size > 0.0 }

pub fn Pose.covers(self, point: Vector) -> Bool {
  (point - @body).length() < 30.0 * @size or (point - @head).length() < 20.0 * @size
}

fn blank_pose(bird: Bird) -> Pose {
  size = F64(bird.warbler.width) / drawn_width
  Pose {
    warbler: bird.warbler,
    size,
    facing: bird.facing,
    body: Vector {},
    head: Vector {},
    condition: bird.strength.condition(),
    mealworm: F64(bird.mealworm) / F64(bites_per_mealworm),
  }
}

pub fn perched_pose(bird: Bird, spot: Spot, rope: Rope) -> Pose {
  posture = bird.posture
  unease = min(F64(posture.shaking()) / F64(bird.tolerance()), 1.0)
  blank = blank_pose(bird)

  // The feet open and close as the spot changes, which makes a shuffle look like sidesteps.
  stance = (6.0 + 3.0 * (F64(spot) / 2.5).sin()).round().to_int_clamped(3, 9)
  Pose {
    ..blank,
    body: posture.bob() + blank.scaled(body_over_feet),
    head: posture.anchor + blank.scaled(body_over_feet + head_over_body),
    feet: [rope.point_at(spot - stance), rope.point_at(spot + stance)],
    pitch: 0.25 * posture.tail,
    tail: posture.tail,
    wing_lift: 55.0 * unease * unease,
    is_drowsy: match blank.condition {
      :spent => true
      :tired => unease < 0.2
      :rested => false
    },
  }
}

// A bird flies flat when it's fast and stands up as it slows, so it lands in the pose it perches
// in.
pub fn flying_pose(bird: Bird) -> Pose {
  flight = bird.flight

  // One that's far off only seems slow.
  pace = min(flight.velocity.x.abs() / 380.0 + 5.0 * flight.remoteness, 1.0)
  var pose = blank_pose(bird)
  pose.size *= (1.0 - 0.45 * flight.distance) * (1.0 - flight.remoteness).pow(1.5)
  pose.pitch = pace * (42.0 + flight.velocity.y / 22.0)
  pose.tail = 14.0 * pace
  pose.body = flight.feet() + pose.scaled(body_over_feet)
  pose.head = pose.on_body(head_over_body)
  pose.wingbeat = (flight.seconds * 46.0).cos()
  pose.layer = if flight.remoteness > 0.1 {
    :beyond
  } else if flight.distance > 0.3 {
    :far
  } else {
    :near
  }

  if flight.drop > 0.0 {
    pose.feet = [-5.0, 5.0].map(x => flight.feet() + Vector { x, y: 10.0 * (flight.drop - 1.0) })
  }

  pose
}

pub fn portrait(warbler: Warbler) -> Pose {
  Pose { warbler, size: 1.0, facing: 1.0, body: Vector {}, head: head_over_body, tail: 14.0 }
}
