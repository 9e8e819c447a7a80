// What a finger means, going by where it has been. Distances are in pixels on the screen.
import ./motion { Vector }

const tap_radius = 10.0

// The way that a control is dragged. The browser scrolls the other way.
pub type Way = up_and_down | sideways

// A finger is a tap until it turns out to be something else.
pub type Meaning = tap | drag | nothing

pub type Touch { from: Vector, way: Way, pub readonly meaning: Meaning = :tap }

pub fn Touch.new(from: Vector, way: Way) -> Touch { Touch { from, way } }

// A finger is judged once, by the way that it has gone when it's first too far off to be a tap.
pub fn Touch.move(edit self, to: Vector) {
  travel = to - @from
  if @meaning != :tap or travel.length().round() <= tap_radius { return }
  (along, across) = match @way {
    :up_and_down => (travel.y.abs(), travel.x.abs())
    :sideways => (travel.x.abs(), travel.y.abs())
  }

  @meaning = if along > across { :drag } else { :nothing }
}
