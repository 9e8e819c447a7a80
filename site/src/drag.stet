// A drag, from when the hook catches the line until it's let go: where the pointer wants the hook,
// and how far it wants the line pulled.
import ./motion { walk }
import ./rope { Hold, hold_beside }

// A drag's offset wears off at this speed, which is too slow to unseat a bird.
const settling_speed = 12.0

// Where the hook caught the line, how far the line was stretched there, and where the pointer was.
pub data Catch { hold: Hold, stretch: F64, pointer_x: F64 }

pub data Drag {
  caught: Catch,
  // Where along the line the hook is wanted.
  goal: Hold,
  // How far down the pointer has gone. It's negative going up.
  distance: F64,
  // How far the pull is from where the pointer wants it. A drag starts with one so as not to jerk
  // the line.
  offset: F64,
}

// The offset has two causes. A line that's rising or being lowered lags behind the hook's pull, and
// mustn't be stopped short. And the pointer may have gone the `late` part of its distance before it
// was known to be dragging, which mustn't be taken up at once.
pub fn Drag.new(caught: Catch, pull: F64, distance: F64, late: F64) -> Drag {
  lag = pull - caught.stretch
  Drag { caught, goal: caught.hold, distance, offset: lag - late }
}

// The hook is wanted as far along the line as the pointer has moved.
pub fn Drag.move(edit self, x: F64, distance: F64) {
  @goal = hold_beside(@caught.hold, x - @caught.pointer_x)
  @distance = distance
}

pub fn Drag.settle(edit self) { @offset = walk(@offset, 0.0, settling_speed) }

pub fn Drag.pull(self) -> F64 { @caught.stretch + @distance + @offset }
