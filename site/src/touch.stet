// What a finger means, going by where it has been. Distances are in pixels on the screen.
import ./motion { Vector }

pub const tap_radius = 10.0

// The way that a control is dragged.
pub type Way = up_and_down | sideways

// A finger is a tap until it turns out to be something else. One that's roaming is no tap, and may
// yet drag.
pub type Meaning = tap | roaming | drag | nothing

pub type Touch {
  from: Vector,
  // Where the control's corner was then.
  corner: Vector,
  way: Way,
  // Whether the browser scrolls for a finger that goes the other way.
  can_scroll: Bool,
  pub readonly meaning: Meaning = :tap,
}
  // A finger that has been taken for a scroll or a pinch never comes to do anything, and a drag
  // stays a drag.
  claim every method {
    if old @meaning is :drag | :nothing { @meaning == old @meaning }
  }
  // One that has strayed and come back is no tap.
  claim every method {
    if @meaning == :tap { old @meaning == :tap }
  }
  // It's always judged from where it came down.
  claim every method { identical(self, Touch { ..old self, meaning: @meaning }) }

pub fn Touch.new(from: Vector, corner: Vector, way: Way, can_scroll: Bool = true) -> Touch {
  claim result.meaning == :tap

  Touch { from, corner, way, can_scroll }
}

// A finger that could be scrolling is judged once, by the way that it has gone when it's first too
// far off to be a tap.
pub fn Touch.move(edit self, to: Vector) {
  spec gone = to - old @from
  spec has_strayed = not (gone.length().round() <= 10.0)
  spec is_along = match old @way {
    :up_and_down => gone.y.abs() > gone.x.abs()
    :sideways => gone.x.abs() > gone.y.abs()
  }

  claim if old @meaning == :tap { (@meaning == :tap) == not has_strayed }
  claim if old @meaning == :tap and has_strayed and @can_scroll {
    @meaning == if is_along { Meaning.drag } else { Meaning.nothing }
  }

  travel = to - @from
  if @meaning is :drag | :nothing or is_slip(travel.length()) { return }
  (along, across) = match @way {
    :up_and_down => (travel.y.abs(), travel.x.abs())
    :sideways => (travel.x.abs(), travel.y.abs())
  }

  @meaning = if @can_scroll {
    if along > across { :drag } else { :nothing }
  } else {
    if is_slip(along) { :roaming } else { :drag }
  }
}

// If the control has moved under the finger, that came down to stop a scroll that was gliding.
pub fn Touch.lift(edit self, corner: Vector) {
  claim if old @meaning == :tap {
    (@meaning == :nothing) == ((corner - @corner).length() >= 1.0)
  }

  claim if @meaning == :drag { old @meaning == :drag }

  if @meaning == :tap and (corner - @corner).length() >= 1.0 { @meaning = :nothing }
}

// A drag that has begun goes on.
pub fn Touch.join_pinch(edit self) {
  claim old @meaning == :drag or @meaning == :nothing

  if @meaning != :drag { @meaning = :nothing }
}

// This goes by whole pixels, since a browser's positions aren't exact.
fn is_slip(distance: F64) -> Bool { distance.round() <= tap_radius }
