// One bird, and all that it carries from tick to tick.
import random { Rng }
import ./flight { Flight }
import ./motion { ticks_per_second }
import ./posture { Posture }
import ./strength { Effort, Strength, bites_per_mealworm }
import ./warblers { Warbler }

const newcomer_strength = 10

// A newcomer flies in this long after the last of its kind flew on.
const ticks_until_newcomer = 15 * ticks_per_second

pub type Bites = Int where 0 <= it <= bites_per_mealworm

// A bird is aboard from its first landing until it flies on, even while it's circling.
pub type Passage = aboard | flown_on(ticks_ago: Int) | newcomer

// The posture counts while the bird is perched, and the flight while it's flying.
pub data Bird {
  key warbler: Warbler,
  // This is 1 for a bird that faces right, and -1 for one that faces left.
  facing: F64,
  posture: Posture,
  flight: Flight,
  strength: Strength,
  passage: Passage = :aboard,
  // What's left of the mealworm in its beak, which is 0 if it has none.
  mealworm: Bites = 0,
}

pub fn Bird.has_flown_on(self) -> Bool { @passage is :flown_on(_) }

pub fn Bird.tolerance(self) -> Int { @warbler.tolerance(@strength.condition()) }

pub fn Bird.would_take_a_mealworm(self) -> Bool {
  @mealworm == 0 and @strength.points() < 100 and not @has_flown_on()
}

// What a perched bird is doing. It can only eat while its head is still.
pub fn Bird.effort(self) -> Effort {
  if not @posture.is_steady() { :stretching } else if @mealworm > 0 { :eating } else { :resting }
}

// The bird that flew on is no longer the birdwatcher's concern, so its strength isn't followed.
pub fn Bird.stay_away(edit self, ticks: Int, edit rng: Rng) {
  if ticks < ticks_until_newcomer {
    @passage = :flown_on(ticks)
    @flight.leave()
  } else {
    @passage = :newcomer
    @strength = Strength(newcomer_strength)
    @mealworm = 0
    @flight = Flight.from_a_side(edit rng)
    @facing = @flight.heading
  }
}
