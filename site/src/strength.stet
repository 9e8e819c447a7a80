// How much a bird has left in it, and what resting and effort do to that.
import ./motion { ticks_per_second }

// The slowest change is a resting bird's, of a point in two seconds. Strength is counted in the
// parts that it gains in a tick, so every sum is exact.
const seconds_to_rest_a_point = 2
const parts_per_point = seconds_to_rest_a_point * ticks_per_second
const most_parts = 100 * parts_per_point

// A bird takes one bite in a tick.
pub const bites_per_mealworm = 4 * ticks_per_second
const points_per_mealworm = 20

// These are in parts for each tick.
const point_a_second = parts_per_point / ticks_per_second
const resting_gain = point_a_second / seconds_to_rest_a_point
const bite_gain = points_per_mealworm * parts_per_point / bites_per_mealworm

pub table Condition | label: Str {
  spent             | "Spent"
  tired             | "Tired"
  rested            | "Rested"
}

// What a tick of each does to a bird's strength, in parts. An eating bird is resting too.
// Stretching costs one point a second, and flying two.
pub table Effort | gain: Int {
  resting        | resting_gain
  eating         | resting_gain + bite_gain
  stretching     | -point_a_second
  flying         | -2 * point_a_second
}

pub type Points = Int where 0 <= it <= 100

pub type Strength { pub readonly parts: Int }
  claim 0 <= @parts <= 100 * 480

pub fn Strength.new(points: Points) -> Strength { Strength { parts: points * parts_per_point } }

// It's rounded down.
pub fn Strength.points(self) -> Points {
  claim result * 480 <= @parts < (result + 1) * 480

  @parts / parts_per_point
}

pub fn Strength.condition(self) -> Condition {
  claim (result == :spent) == (0 <= @points() <= 19)
  claim (result == :rested) == (80 <= @points() <= 100)

  if @points() < 20 { :spent } else if @points() < 80 { :tired } else { :rested }
}

// What's left after one tick.
pub fn Strength.after(self, effort: Effort) -> Strength {
  Strength { parts: (@parts + effort.gain).clamp(0, most_parts) }
}
