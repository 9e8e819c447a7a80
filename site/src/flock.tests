// Takeoffs and landings. The tests of strength, flying on and mealworms borrow the Trial here.
import ./motion { Vector }
import ./roost { Place }
import ./ship { left_eye, right_eye }

// A flock on a line that only the birds themselves move.
pub data Trial { flock: Flock, rope: Rope, news: List<News> = [] }

// The whole flock on a still line, packed from the left in this order with 10 mm between them.
pub fn packed() -> Trial {
  order: List<Warbler> = [
    :blackpoll, :hooded, :blue, :yellow, :magnolia, :ovenbird,
    :redstart, :prothonotary, :blackburnian, :parula, :black_and_white, :yellowthroat,
  ]
  var roost = Roost(), edge = 40
  for bird in order {
    expect roost.land(bird, edge + bird.width / 2)
    edge += bird.width + 10
  }

  rope = Rope(left_eye, right_eye, 15, loads(roost))
  Trial { flock: Flock(roost, rope, random.new(1)), rope }
}

pub fn Trial.run(edit self, ticks: Int) {
  for _ in 0..ticks {
    @rope.step(left_eye, right_eye, none)
    @flock.step(edit @rope, edit @news)
  }
}

// Jolts one bird without touching the line, so that all that follows comes from its takeoff.
pub fn Trial.jolt(edit self, warbler: Warbler, acceleration: F64 = 2_000_000.0) {
  edit posture = @flock.birds[Int(warbler)].posture
  posture.ride(copy posture.feet, acceleration, warbler.reach)
}

// Puts one bird out of reach without shaking it.
pub fn Trial.stretch(edit self, warbler: Warbler) {
  @flock.birds[Int(warbler)].posture.ride(Vector {}, 0.0, warbler.reach)
}

pub fn Trial.set_strength(edit self, warbler: Warbler, strength: Strength) {
  @flock.birds[Int(warbler)].strength = strength
}

fn Trial.places(self) -> List<Place> { Warbler.all.map(warbler => @flock.roost.place(warbler)) }

pub fn Trial.leavers(self) -> List<Warbler> {
  @news.filter_map(item => if item is :let_go(warbler, _, _) { some(warbler) } else { none })
}

test "on a still line, nobody stirs" {
  var trial = packed()
  trial.run(2 * 240)
  expect trial.news == [] and trial.places() == packed().places()
}

test "a heavy bird's takeoff unseats its jumpy neighbor" {
  var trial = packed()
  trial.jolt(:ovenbird)
  trial.run(2 * 240)
  expect trial.leavers() == [:ovenbird, :redstart]
}

test "a light bird's takeoff shakes its neighbors, but they stay" {
  var trial = packed()
  trial.jolt(:parula)
  trial.run(120)
  expect trial.flock.bird(:blackburnian).posture.shaking() > 5
  trial.run(360)
  expect trial.leavers() == [:parula]
}

test "a bird that wants a spot between two others hovers until they've shuffled apart" {
  var trial = packed()
  trial.jolt(:parula)
  trial.run(240)
  expect trial.flock.activity(:parula) == :circling

  // The blue warbler ends at 302 and the yellow one starts at 312.
  trial.flock.arriving.push(Seat { bird: :parula, spot: 307 })
  expect trial.flock.activity(:parula) == :waiting
  trial.run(8 * 240)
  expect trial.news.last() is some(:landed(:parula, gap, false)) and gap >= 68
  order = seating.seats_taken(trial.flock.roost).map(seat => seat.bird)
  expect order[2..5] == [:blue, :parula, :yellow]
  expect trial.flock.roost.place(:yellow) != packed().flock.roost.place(:yellow)
}

test "a bird whose place is still open comes straight in, and the news gives that gap" {
  var trial = packed()
  place = trial.flock.roost.place(:parula)
  :perched(spot) = place else panic("the parula starts on the line")
  trial.jolt(:parula)
  trial.run(240)
  trial.flock.arriving.push(Seat { bird: :parula, spot })
  expect trial.flock.activity(:parula) == :landing
  trial.run(8 * 240)
  expect trial.news.last() == some(News.landed(:parula, 88, false))
    and trial.places() == packed().places()
}

test "the news gives a wide gap's whole width" {
  var trial = packed()
  trial.jolt(:yellowthroat)
  trial.run(240)

  // The last bird left on the line ends at 1004, and the line at 1140.
  trial.flock.arriving.push(Seat { bird: :yellowthroat, spot: 1080 })
  trial.run(8 * 240)
  expect trial.news.last() == some(News.landed(:yellowthroat, 136, false))
}
