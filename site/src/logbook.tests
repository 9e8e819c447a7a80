// The logbook's entries. Its feats are in feats.tests.
import ./hook { Pluck }
import ./roost { Spot }
import ./ship { Sea }
import ./world { World, run_frames }

test "entries give the time and the figures, newest first" {
  var logbook = Logbook()
  flock = World(:calm, 0).flock
  logbook.note([:let_go(:hooded, 85, :tired)], 7.9, flock)
  logbook.note([:landed(:ovenbird, 101, false)], 65.0, flock)
  expect logbook.entries.map(entry => "{entry.time()} {entry.sentence()}") == [
    "1:05 Ovenbird fitted its 92 mm into a gap of 101.",
    "0:07 Hooded let go at 85, past its 82.",
  ]
}

test "an entry gives the tolerance that the bird had then" {
  var logbook = Logbook()
  logbook.note([:let_go(:blue, 150, :spent)], 7.9, World(:calm, 0).flock)
  expect logbook.entries[0].sentence() == "Black-throated Blue let go at 150, past its 142."
}

test "entries say who flew on, and who is new" {
  var logbook = Logbook()
  logbook.note(
    [:let_go(:redstart, 21, :rested), :landed(:redstart, 80, true)],
    7.9,
    World(:calm, 0).flock,
  )
  expect logbook.entries.map(entry => entry.sentence()) == [
    "A new Redstart fitted its 72 mm into a gap of 80.",
    "Redstart let go at 21, past its 19, and flew on.",
  ]
}

test "only the latest forty entries are kept" {
  var logbook = Logbook()
  logbook.note(List.filled(45, News.let_go(:hooded, 85, :tired)), 1.0, World(:calm, 0).flock)
  expect logbook.entries.map(entry => entry.number) == List.filled_by(40, i => 45 - i)
}

// A 256th of a second is less than a tick, and adds up exactly.
test "the logbook is the same at any frame rate" (
  spots: [Spot; 3],
  plucks: [Pluck; 3],
  sea: Sea,
  seed: u16,
) {
  set_time_limit(120s)
  var smooth = World(sea, seed), jerky = World(sea, seed)
  for i, spot in spots {
    smooth.pluck(spot, plucks[i])
    jerky.pluck(spot, plucks[i])
    run_frames(edit smooth, 2, frame_rate: 256)
    run_frames(edit jerky, 2, frame_rate: 1)
  }

  expect jerky.logbook == smooth.logbook
}
