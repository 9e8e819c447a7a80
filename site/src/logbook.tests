import ./hook { Pluck }
import ./roost { Spot }
import ./ship { Sea }
import ./seating
import ./world { World }

data Outing { world: World, logbook: Logbook = Logbook(), announced: List<Feat> = [] }

fn Outing.wait(edit self, seconds: Int, frame_rate: Int = 20) {
  for _ in 0..seconds * frame_rate {
    news = @world.advance(1.0 / F64(frame_rate))
    @announced.append(@logbook.note(news, @world.seconds, @world.flock))
  }
}

fn Outing.takeoffs(self) -> Int { @logbook.entries.count(entry => entry.news is :let_go(_, _)) }

test "entries give the time and the figures, newest first" {
  var logbook = Logbook()
  flock = World(:calm, 0).flock
  _ = logbook.note([:let_go(:hooded, 85)], 7.9, flock)
  _ = logbook.note([:landed(:ovenbird, 101)], 65.0, flock)
  expect logbook.entries.map(entry => "{entry.time()} {entry.sentence()}") == [
    "1:05 Ovenbird fitted its 92 mm into a gap of 101.",
    "0:07 Hooded let go at 85, past its 82.",
  ]
}

test "only the latest forty entries are kept" {
  var logbook = Logbook()
  _ = logbook.note(List.filled(45, News.let_go(:hooded, 85)), 1.0, World(:calm, 0).flock)
  expect logbook.entries.map(entry => entry.number) == List.filled_by(40, i => 45 - i)
}

test "unseating just one bird counts once it's back, and even after a larger flurry" {
  var outing = Outing { world: World(:calm, 0) }
  outing.world.pluck(570, :hard)
  outing.wait(16)
  flurry = outing.takeoffs()
  expect flurry > 1 and not outing.logbook.feats.has(:just_one)

  redstart = outing.world.pose(:redstart).body
  outing.world.drag(redstart.x, 26.0)
  outing.wait(1)
  outing.world.let_go()
  outing.wait(2)
  expect outing.takeoffs() == flurry + 1 and not outing.logbook.feats.has(:just_one)
  outing.wait(10)
  expect outing.announced.count(feat => feat == :just_one) == 1
}

test "a lift can stretch eight birds at once" {
  var outing = Outing { world: World(:swell, 0) }
  outing.wait(2)
  expect outing.announced == []
  outing.world.lift(570)
  outing.wait(3)
  expect outing.announced == [:eight_stretched]
}

test "plucking beside each holdout empties a tight line, and each feat is announced once" {
  var outing = Outing { world: World(:swell, each(0..4)) }
  outing.world.set_tension(100)
  outing.wait(14)
  for _ in 0..8 {
    holdout = seating.seats_taken(outing.world.flock.roost).first() else break
    outing.world.pluck(holdout.spot.clamp(200, 940), :hard)
    outing.wait(1)
  }

  expect outing.announced.filter(feat => feat is :blackpoll | :empty_line)
    == [:blackpoll, :empty_line]
}

test "a pluck that stretches eight birds and then loses some earns nothing" {
  var outing = Outing { world: World(:calm, each(0..3)) }
  outing.world.pluck(570, :hard)
  outing.wait(16)
  expect outing.takeoffs() > 1 and not outing.logbook.feats.has(:eight_stretched)
}

// Here the first bird is back a few ticks after the last has left.
test "a line that's empty only between two frames has still been emptied" {
  var outing = Outing { world: World(:swell, 2582) }
  for _ in 0..4 {
    outing.world.pluck(570, :hard)
    outing.wait(2, frame_rate: 30)
  }

  outing.wait(2, frame_rate: 30)
  expect outing.announced.has(:empty_line)
}

// A 256th of a second is less than a tick, and adds up exactly.
test "the logbook is the same at any frame rate" (
  spots: [Spot; 3],
  plucks: [Pluck; 3],
  sea: Sea,
  seed: u16,
) {
  set_time_limit(120s)
  var smooth = Outing { world: World(sea, seed) }, jerky = Outing { world: World(sea, seed) }
  for i, spot in spots {
    smooth.world.pluck(spot, plucks[i])
    jerky.world.pluck(spot, plucks[i])
    smooth.wait(2, frame_rate: 256)
    jerky.wait(2, frame_rate: 1)
  }

  expect jerky.announced == smooth.announced and jerky.logbook.entries == smooth.logbook.entries
}
