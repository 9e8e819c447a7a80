// How much a bird has left in it, and what resting and effort do to that.

// Strength is counted in the parts that a resting bird gains in a tick, so every sum is exact.
const parts_per_point = 480
const most_parts = 100 * parts_per_point

pub table Condition | label: Str {
  spent             | "Spent"
  tired             | "Tired"
  rested            | "Rested"
}

// What a tick of each does to a bird's strength, in parts. An eating bird is resting too.
pub table Effort | gain: Int {
  resting        | 1
  eating         | 11
  stretching     | -2
  flying         | -4
}

pub type Points = Int where 0 <= it <= 100

pub type Strength { pub readonly parts: Int }
  claim 0 <= @parts <= 100 * 480

pub fn Strength.new(points: Points) -> Strength { Strength { parts: points * parts_per_point } }

// It's rounded down.
pub fn Strength.points(self) -> Points {
  claim result * 480 <= @parts < (result + 1) * 480

  @parts / parts_per_point
}

pub fn Strength.condition(self) -> Condition {
  claim (result == :spent) == (0 <= @points() <= 19)
  claim (result == :rested) == (80 <= @points() <= 100)

  if @points() < 20 { :spent } else if @points() < 80 { :tired } else { :rested }
}

// What's left after one tick.
pub fn Strength.after(self, effort: Effort) -> Strength {
  Strength { parts: (@parts + effort.gain).clamp(0, most_parts) }
}
