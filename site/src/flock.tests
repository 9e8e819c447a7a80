import ./motion { Vector }
import ./roost { Place }
import ./ship { left_eye, right_eye }

data Scene { flock: Flock, rope: Rope, news: List<News> = [] }

// The whole flock on a still line, packed from the left in this order with 10 mm between them.
fn packed() -> Scene {
  order: List<Warbler> = [
    :blackpoll, :hooded, :blue, :yellow, :magnolia, :ovenbird,
    :redstart, :prothonotary, :blackburnian, :parula, :black_and_white, :yellowthroat,
  ]
  var roost = Roost(), edge = 40
  for bird in order {
    expect roost.land(bird, edge + bird.width / 2)
    edge += bird.width + 10
  }

  rope = Rope(left_eye, right_eye, 15, loads(roost))
  Scene { flock: Flock(roost, rope, random.new(1)), rope }
}

fn Scene.run(edit self, ticks: Int) {
  for _ in 0..ticks {
    @rope.step(left_eye, right_eye, none)
    @flock.step(edit @rope, edit @news)
  }
}

// Jolts one bird without touching the line, so that all that follows comes from its takeoff.
fn Scene.jolt(edit self, warbler: Warbler) {
  edit posture = @flock.birds[Int(warbler)].posture
  posture.ride(copy posture.feet, 2_000_000.0, warbler.reach)
}

fn Scene.places(self) -> List<Place> { Warbler.all.map(warbler => @flock.roost.place(warbler)) }

fn Scene.leavers(self) -> List<Warbler> {
  @news.filter_map(item => if item is :let_go(warbler, _, _) { some(warbler) } else { none })
}

test "a bird tires by 1 a second while it's out of reach, and by 2 while it's flying" {
  var scene = packed()
  scene.flock.birds[Int(Warbler.blackpoll)].posture.ride(Vector {}, 0.0, 20.0)
  scene.run(60)
  expect scene.flock.activity(:blackpoll) == :out_of_reach
  expect scene.flock.bird(:blackpoll).strength.parts == 40 * 480 - 480 / 4

  scene.jolt(:parula)
  scene.run(1)
  scene.flock.birds[Int(Warbler.parula)].strength = Strength(42)
  scene.run(2 * 240)
  expect scene.flock.bird(:parula).strength == Strength(38)
}

test "a bird lets go in the tick that its tolerance drops below its shaking" {
  var scene = packed()
  edit redstart = scene.flock.birds[Int(Warbler.redstart)]
  redstart.strength = Strength(80).after(:stretching)
  redstart.posture.ride(copy redstart.posture.feet, 176_000.0, 17.0)
  scene.run(1)
  expect scene.flock.shaking(:redstart) == 22
  scene.run(1)
  expect scene.news == [News.let_go(:redstart, 22, :rested)]
}

test "a spent bird sits through a takeoff that would unseat a tired one" {
  var scene = packed()
  scene.flock.birds[Int(Warbler.redstart)].strength = Strength(0)
  scene.jolt(:ovenbird)
  scene.run(2 * 240)
  expect scene.leavers() == [:ovenbird]
}

test "a rested bird kicks the line as ever, and its newcomer flies in after just fifteen seconds" {
  var scene = packed()
  scene.flock.birds[Int(Warbler.ovenbird)].strength = Strength(90)
  scene.jolt(:ovenbird)
  scene.run(15 * 240)
  expect scene.leavers() == [:ovenbird, :redstart] and scene.flock.activity(:ovenbird) == :flown_on
  scene.run(1)
  newcomer = scene.flock.bird(:ovenbird)
  expect newcomer.passage == :newcomer and newcomer.strength == Strength(10)
  scene.run(8 * 240)
  expect scene.news.any(item => item is :landed(:ovenbird, gap, true) and gap >= 92)
}

test "a bird that's just short of rested comes back, and so does one with no strength at all" {
  var scene = packed()
  scene.flock.birds[Int(Warbler.parula)].strength = Strength(each(0, 79))
  scene.jolt(:parula)
  scene.run(12 * 240)
  expect scene.news.last() is some(:landed(:parula, _, false))
}

test "on a still line, nobody stirs" {
  var scene = packed()
  scene.run(2 * 240)
  expect scene.news == [] and scene.places() == packed().places()
}

test "a heavy bird's takeoff unseats its jumpy neighbor" {
  var scene = packed()
  scene.jolt(:ovenbird)
  scene.run(2 * 240)
  expect scene.leavers() == [:ovenbird, :redstart]
}

test "a light bird's takeoff shakes its neighbors, but they stay" {
  var scene = packed()
  scene.jolt(:parula)
  scene.run(120)
  expect scene.flock.bird(:blackburnian).posture.shaking() > 5
  scene.run(360)
  expect scene.leavers() == [:parula]
}

test "a bird that wants a spot between two others hovers until they've shuffled apart" {
  var scene = packed()
  scene.jolt(:parula)
  scene.run(240)
  expect scene.flock.activity(:parula) == :circling

  // The blue warbler ends at 302 and the yellow one starts at 312.
  scene.flock.arriving.push(Seat { bird: :parula, spot: 307 })
  expect scene.flock.activity(:parula) == :waiting
  scene.run(8 * 240)
  expect scene.news.last() is some(:landed(:parula, gap, false)) and gap >= 68
  order = seating.seats_taken(scene.flock.roost).map(seat => seat.bird)
  expect order[2..5] == [:blue, :parula, :yellow]
  expect scene.flock.roost.place(:yellow) != packed().flock.roost.place(:yellow)
}

test "a bird whose place is still open comes straight in, and the news gives that gap" {
  var scene = packed()
  place = scene.flock.roost.place(:parula)
  :perched(spot) = place else panic("the parula starts on the line")
  scene.jolt(:parula)
  scene.run(240)
  scene.flock.arriving.push(Seat { bird: :parula, spot })
  expect scene.flock.activity(:parula) == :landing
  scene.run(8 * 240)
  expect scene.news.last() == some(News.landed(:parula, 88, false))
    and scene.places() == packed().places()
}

test "the news gives a wide gap's whole width" {
  var scene = packed()
  scene.jolt(:yellowthroat)
  scene.run(240)

  // The last bird left on the line ends at 1004, and the line at 1140.
  scene.flock.arriving.push(Seat { bird: :yellowthroat, spot: 1080 })
  scene.run(8 * 240)
  expect scene.news.last() == some(News.landed(:yellowthroat, 136, false))
}

test "a mealworm adds 5 a second for just four seconds, on top of resting, to its own bird" {
  var scene = packed()
  scene.flock.give_mealworm(:parula)
  scene.run(2 * 240)
  expect scene.flock.bird(:parula).strength == Strength(51)
  scene.run(2 * 240 - 1)
  expect scene.flock.is_eating(:parula)
  scene.run(1)
  expect scene.flock.bird(:parula).strength == Strength(62) and not scene.flock.is_eating(:parula)
  scene.run(2 * 240)
  for bird in scene.flock.birds {
    expect bird.strength == Strength(if bird.warbler == :parula { 63 } else { 43 })
  }
}

test "a bird that reaches 100 finishes its mealworm, and the rest is wasted" {
  var scene = packed()
  scene.flock.birds[Int(Warbler.parula)].strength = Strength(95)
  scene.flock.give_mealworm(:parula)
  scene.run(240)
  expect scene.flock.bird(:parula).strength == Strength(100) and scene.flock.is_eating(:parula)
  scene.run(3 * 240)
  expect scene.flock.bird(:parula).strength == Strength(100)
  expect scene.flock.bird(:parula).mealworm == 0
}

test "a bird that's out of reach or flying holds its mealworm, and tires as ever" {
  var scene = packed()
  scene.flock.give_mealworm(:blackpoll)
  scene.flock.birds[Int(Warbler.blackpoll)].posture.ride(Vector {}, 0.0, 20.0)
  scene.run(60)
  expect scene.flock.bird(:blackpoll).strength.parts == 40 * 480 - 480 / 4
  expect scene.flock.bird(:blackpoll).mealworm == 960 and not scene.flock.is_eating(:blackpoll)

  scene.jolt(:parula)
  scene.run(1)
  scene.flock.birds[Int(Warbler.parula)].strength = Strength(42)
  scene.flock.give_mealworm(:parula)
  scene.run(2 * 240)
  expect scene.flock.bird(:parula).strength == Strength(38)
  expect scene.flock.bird(:parula).mealworm == 960 and not scene.flock.is_eating(:parula)
}

test "a bird that flies on takes its mealworm along, and its newcomer has none" {
  var scene = packed()
  scene.flock.birds[Int(Warbler.ovenbird)].strength = Strength(80)
  scene.flock.give_mealworm(:ovenbird)
  scene.jolt(:ovenbird)
  scene.run(15 * 240)
  expect scene.flock.bird(:ovenbird).mealworm == 959
  scene.run(1)
  newcomer = scene.flock.bird(:ovenbird)
  expect newcomer.mealworm == 0 and newcomer.strength == Strength(10)
}
