// The ship, which rolls and heaves and takes both ends of the line with it.
import ./motion { Vector, ease, tick }

// Roll is in degrees, and heave and slam are in millimeters.
pub table Sea | label: Str | roll: F64 | heave: F64 | slam: F64 {
  calm        | "Calm"     | 0.0       | 0.0        | 0.0
  swell       | "Swell"    | 1.0       | 7.0        | 0.0
  gale        | "Gale"     | 3.0       | 16.0       | 25.0
}

// These are where things are in the picture while the ship is level.
pub const keel = Vector { x: 700.0, y: 720.0 }
pub const left_eye = Vector { x: 130.0, y: 262.0 }
pub const right_eye = Vector { x: 1270.0, y: 262.0 }

pub type Ship {
  pub sea: Sea = :calm,
  seconds: F64 = 0.0,
  // These follow the sea's figures slowly, so that a change of weather doesn't jerk the line.
  most_roll: F64 = 0.0,
  most_heave: F64 = 0.0,
  most_slam: F64 = 0.0,
}

pub fn Ship.new(sea: Sea) -> Ship { Ship { sea } }

pub fn Ship.step(edit self) {
  @seconds += tick
  @most_roll = ease(@most_roll, @sea.roll, 0.8)
  @most_heave = ease(@most_heave, @sea.heave, 0.8)
  @most_slam = ease(@most_slam, @sea.slam, 0.8)
}

// Two trains of waves are added, so that no roll is quite like the last.
pub fn Ship.roll(self) -> F64 {
  @most_roll * ((@seconds * 1.05).sin() + 0.3 * (@seconds * 1.67 + 1.0).sin())
}

// The high power leaves a sine's peaks and nothing else, which makes a thump every nine seconds.
pub fn Ship.heave(self) -> F64 {
  @most_heave * (@seconds * 1.4).sin() - @most_slam * (@seconds * 0.35).sin().powi(220)
}

// Where a part of the ship has been carried to.
pub fn Ship.carry(self, point: Vector) -> Vector {
  keel + (point - keel).rotated(@roll()) + Vector { y: @heave() }
}
