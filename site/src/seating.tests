import random

// The redstart is 72 mm wide, the parula 68 and the ovenbird 92.
fn pair() -> Roost {
  var roost = Roost()
  expect roost.land(:ovenbird, 500) and roost.land(:redstart, 400)
  roost
}

test "the gaps are what the birds leave clear" {
  expect gaps(Roost()) == [Gap { from: 0, to: 1140 }]
  expect gaps(pair())
    == [Gap { from: 0, to: 364 }, Gap { from: 436, to: 454 }, Gap { from: 546, to: 1140 }]
  expect gap_width_at(pair(), 440) == 18 and gap_width_at(pair(), 500) == 0
}

test "a gap is as wide as pacing it out finds" (sitting: List<Seat>) {
  var roost = Roost(), is_taken = List.filled(line_length, false)
  for seat in sitting {
    if not roost.land(seat.bird, seat.spot) { continue }
    for at in 0..seat.bird.width { is_taken[seat.spot - seat.bird.width / 2 + at] = true }
  }

  for spot in 1..line_length by 37 {
    if is_taken[spot] { continue }
    var from = spot, to = spot
    while from > 0 and not is_taken[from - 1] { from -= 1 }
    while to < line_length and not is_taken[to] { to += 1 }
    expect gap_width_at(roost, spot) == to - from
  }
}

test "birds that have elbow room stay where they are" {
  expect plan(pair(), [Seat { bird: :parula, spot: 900 }]).map(seat => seat.spot) == [400, 500, 900]
}

test "the neighbors on both sides give way to an arriving bird" {
  seats = plan(pair(), [Seat { bird: :parula, spot: 445 }])
  expect seats.map(seat => (seat.bird, seat.spot))
    == [(:redstart, 365), (:parula, 445), (:ovenbird, 535)]
}

test "a bird will try any gap, but prefers a wide one" {
  var rng = random.new(1)
  spots = List.filled_by(1000, _ => choose_spot(pair(), edit rng))
  expect spots.all(spot => gap_width_at(pair(), spot) > 0)
  expect 5 < spots.count(spot => 436 <= spot <= 454) < 50
}

test "wherever birds sit and wherever the rest aim, all get to land" (
  sitting: List<Seat>,
  seed: u8,
) {
  var roost = Roost(), rng = random.new(seed)
  for seat in sitting { _ = roost.land(seat.bird, seat.spot) }

  var arriving = List<Seat>()
  for bird in Warbler.all {
    if roost.place(bird) == :flying { arriving.push(Seat { bird, spot: rng.below(1141) }) }
  }

  for _ in 0..line_length {
    if arriving.is_empty() { break }
    make_room(edit roost, edit arriving)
    arriving.retain(seat => not roost.land(seat.bird, seat.spot))
  }

  expect roost.perched_count() == 12
}
