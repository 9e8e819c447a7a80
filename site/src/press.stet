// What a press means, going by where it has been since it came down. A finger's points are in
// pixels on the screen, and a mouse's are in millimeters of the picture.
import ./motion { Vector }

// A finger is a tap while it stays this near to where it came down.
pub const tap_radius = 10.0

// A mouse drags once it has moved this far up or down.
pub const mouse_drag_distance = 8.0

// A control that has moved by a whole pixel has been scrolled.
const least_scroll = 1.0

// The way that a control is dragged.
pub type Way = up_and_down | sideways

// A press is a tap until it turns out to be something else. One that's roaming is no tap, and may
// yet drag.
pub type Meaning = tap | roaming | drag | nothing

data Finger {
  // Where the control's corner was when the finger came down.
  corner: Vector,
  way: Way,
  // Whether the browser scrolls for a finger that goes the other way.
  can_scroll: Bool,
}

type Device = mouse | finger(Finger)

pub type Press { device: Device, from: Vector, pub readonly meaning: Meaning = :tap }
  // A finger that has been taken for a scroll or a pinch never comes to do anything, and a drag
  // stays a drag.
  claim every method {
    if old @meaning is :drag | :nothing { @meaning == old @meaning }
  }
  // One that has strayed and come back is no tap.
  claim every method {
    if @meaning == :tap { old @meaning == :tap }
  }
  // Only moving changes what a mouse means.
  claim every method except [move] {
    if @is_by_mouse() { @meaning == old @meaning }
  }
  // It's always judged from where it came down.
  claim every method { identical(self, Press { ..old self, meaning: @meaning }) }

pub fn Press.by_mouse(from: Vector) -> Press {
  claim result.meaning == :tap and result.is_by_mouse()

  Press { device: :mouse, from }
}

pub fn Press.by_finger(from: Vector, corner: Vector, way: Way, can_scroll: Bool = true) -> Press {
  claim result.meaning == :tap and not result.is_by_mouse()

  Press { device: :finger(Finger { corner, way, can_scroll }), from }
}

pub fn Press.is_by_mouse(self) -> Bool { @device is :mouse }

// A finger that could be scrolling is judged once, by the way that it has gone when it's first too
// far off to be a tap.
pub fn Press.move(edit self, to: Vector) {
  spec gone = to - old @from
  spec has_strayed = not (gone.length().round() <= 10.0)

  claim if old @meaning == :tap and @device is :mouse {
    @meaning == if gone.y.abs() >= 8.0 { Meaning.drag } else { Meaning.tap }
  }

  claim if old @meaning == :tap and @device is :finger(_) { (@meaning == :tap) == not has_strayed }
  claim if old @meaning == :tap
      and @device is :finger(finger)
      and has_strayed
      and finger.can_scroll {
    spec is_along = match finger.way {
      :up_and_down => gone.y.abs() > gone.x.abs()
      :sideways => gone.x.abs() > gone.y.abs()
    }

    @meaning == if is_along { Meaning.drag } else { Meaning.nothing }
  }

  if @meaning is :drag | :nothing { return }
  travel = to - @from
  match @device {
    :mouse => if travel.y.abs() >= mouse_drag_distance { @meaning = :drag }
    :finger(finger) => if not is_slip(travel.length()) { @meaning = finger.meaning_of(travel) }
  }
}

// What a finger means that has gone too far to be a tap.
fn Finger.meaning_of(self, travel: Vector) -> Meaning {
  (along, across) = match @way {
    :up_and_down => (travel.y.abs(), travel.x.abs())
    :sideways => (travel.x.abs(), travel.y.abs())
  }

  if @can_scroll {
    if along > across { :drag } else { :nothing }
  } else {
    if is_slip(along) { :roaming } else { :drag }
  }
}

// If the control has moved under a finger, that came down to stop a scroll that was gliding.
pub fn Press.lift(edit self, corner: Vector) {
  claim if old @meaning == :tap and @device is :finger(finger) {
    (@meaning == :nothing) == ((corner - finger.corner).length() >= 1.0)
  }

  claim if @meaning == :drag { old @meaning == :drag }

  :finger(finger) = @device else return
  if @meaning == :tap and (corner - finger.corner).length() >= least_scroll { @meaning = :nothing }
}

// A drag that has begun goes on, and a mouse is no part of a pinch.
pub fn Press.join_pinch(edit self) {
  claim @is_by_mouse() or old @meaning == :drag or @meaning == :nothing

  if not @is_by_mouse() and @meaning != :drag { @meaning = :nothing }
}

// This goes by whole pixels, since a browser's positions aren't exact.
fn is_slip(distance: F64) -> Bool { distance.round() <= tap_radius }
