// How the birds make room for each other. This only proposes where each would like to be, and the
// roost decides whether it may go there.
import random { Rng }
import ./roost { Roost, Spot, line_length, moved_a_step_at_most }
import ./warblers { Warbler }

// A bird likes this much clear line on each side, though it will land with none.
const elbow_room = 5

// Where a bird is sitting, or where it means to land.
pub data Seat { bird: Warbler, spot: Spot }

// A clear stretch of line.
pub data Gap { from: Int, to: Int }

pub fn Gap.width(self) -> Int { @to - @from }

pub spec fn seats_for(bird: Warbler, seats: [Seat]) -> Int {
  seats.count(seat => seat.bird == bird)
}

// The perched birds, from left to right.
pub fn seats_taken(roost: Roost) -> List<Seat> {
  claim every bird: Warbler { seats_for(bird, result) == Int(roost.place(bird) != :flying) }
  claim every seat in result { roost.place(seat.bird) == :perched(seat.spot) }

  var seats = List<Seat>()
  for done, bird in Warbler.all {
    invariant every other: Warbler {
      seats_for(other, seats) == Int(Int(other) < done and roost.place(other) != :flying)
    }

    if roost.place(bird) is :perched(spot) { seats.push(Seat { bird, spot }) }
  }

  seats.sorted_by(seat => seat.spot)
}

spec fn could_land(roost: Roost, aim: Seat) -> Bool {
  roost.place(aim.bird) == :flying and roost.has_room(aim.bird, aim.spot)
}

spec fn holds_whoever_lands(gap: Gap, roost: Roost) -> Bool {
  every aim: Seat {
    if could_land(roost, aim) and gap.from <= aim.spot <= gap.to {
      gap.from <= aim.spot - aim.bird.width / 2 and aim.spot + aim.bird.width / 2 <= gap.to
    }
  }
}

// The stretches between neighbors and at the two ends, from left to right. Some may have no width.
pub fn gaps(roost: Roost) -> List<Gap> {
  // Wherever a bird could land is in a gap, and the whole of the bird would be in that gap.
  claim every aim: Seat {
    if could_land(roost, aim) {
      any gap in result { gap.from <= aim.spot <= gap.to }
    }
  }

  claim every gap in result { holds_whoever_lands(gap, roost) }

  var found = List<Gap>(), from = 0
  for seat in seats_taken(roost) {
    invariant every gap in found { holds_whoever_lands(gap, roost) }
    invariant every aim: Seat {
      if could_land(roost, aim) {
        if aim.spot >= from {
          aim.spot - aim.bird.width / 2 >= from
        } else {
          any gap in found { gap.from <= aim.spot <= gap.to }
        }
      }
    }

    found.push(Gap { from, to: seat.spot - seat.bird.width / 2 })
    from = seat.spot + seat.bird.width / 2
  }

  found.push(Gap { from, to: line_length })
  found
}

// How wide the gap is at a spot, which is zero if a bird is sitting there.
pub fn gap_width_at(roost: Roost, spot: Spot) -> Int {
  claim every bird: Warbler {
    if could_land(roost, Seat { bird, spot }) { result >= bird.width }
  }

  gaps(roost).first_where(gap => gap.from <= spot <= gap.to).map(gap => gap.width()) else 0
}

// Picks where to come in. Wide gaps are likelier, but a bird may try its luck at a narrow one.
pub fn choose_spot(roost: Roost, edit rng: Rng) -> Spot {
  choices = gaps(roost)
  chosen = rng.weighted(choices.map(gap => F64(gap.width() + 4))) else panic("there's always a gap")
  choices[chosen].from + rng.below(choices[chosen].width() + 1)
}

// Where everyone should be, so that both the perched birds and those arriving have elbow room. The
// birds keep their order, and nobody moves who doesn't have to.
pub fn plan(roost: Roost, arriving: [Seat]) -> List<Seat> {
  claim every bird: Warbler {
    seats_for(bird, result) == Int(roost.place(bird) != :flying) + seats_for(bird, arriving)
  }

  var seats = seats_taken(roost)
  seats.extend(arriving)
  seats.sort_by(seat => (seat.spot, Int(seat.bird)))

  // Shoving everyone to the right would do, and so would shoving them to the left. Halfway between
  // the two, the neighbors on both sides share the trouble.
  spots = seats.map(seat => Int(seat.spot))
  rightward = shove_left(seats, shove_right(seats, spots))
  leftward = shove_right(seats, shove_left(seats, spots))
  for i, edit seat in seats { seat.spot = (rightward[i] + leftward[i]) / 2 }
  seats
}

fn half_room(bird: Warbler) -> Int { bird.width / 2 + elbow_room }

fn shove_right(seats: [Seat], take spots: List<Int>) -> List<Int> {
  var edge = 0
  for i, seat in seats {
    spots[i] = max(spots[i], edge + half_room(seat.bird))
    edge = spots[i] + half_room(seat.bird)
  }

  spots
}

fn shove_left(seats: [Seat], take spots: List<Int>) -> List<Int> {
  var edge = line_length
  for i, seat in reverse seats {
    spots[i] = min(spots[i], edge - half_room(seat.bird))
    edge = spots[i] - half_room(seat.bird)
  }

  spots
}

// Everyone takes one step toward the plan. An arriving bird shifts its aim at the same pace, so
// that it stays between the same two neighbors.
pub fn make_room(edit roost: Roost, edit arriving: [Seat]) {
  // A perched bird that was also arriving would be in the plan twice, and take two steps.
  proved require every seat in arriving { roost.place(seat.bird) == :flying }

  claim moved_a_step_at_most(old roost, roost)
  claim roost.history == old roost.history
  claim every i, seat in arriving { seat.bird == (old arriving)[i].bird }
  claim every bird: Warbler {
    (roost.place(bird) == :flying) == (old roost.place(bird) == :flying)
  }

  goals = plan(roost, arriving)
  for done, goal in goals {
    invariant every bird: Warbler {
      if old roost.place(bird) is :perched(from) {
        roost.place(bird) is :perched(to) and (to - from).abs() <= seats_for(bird, goals[..done])
      }
    }

    roost.shuffle(goal.bird, goal.spot)
    for edit aim in arriving {
      if aim.bird == goal.bird { aim.spot += (goal.spot - aim.spot).clamp(-1, 1) }
    }
  }
}
