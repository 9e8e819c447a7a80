// Rested birds that fly on, and the newcomers that take their places.
import ./flock { packed }
import ./pose { Pose }
import ./strength { Strength }
import ./warblers { Warbler }
import ./world { rested_world, settled_world }

test "a rested bird kicks the line as ever, and its newcomer flies in after just fifteen seconds" {
  var trial = packed()
  trial.set_strength(:ovenbird, Strength(90))
  trial.jolt(:ovenbird)
  trial.run(15 * 240)
  expect trial.leavers() == [:ovenbird, :redstart] and trial.flock.activity(:ovenbird) == :flown_on
  trial.run(1)
  newcomer = trial.flock.bird(:ovenbird)
  expect newcomer.passage == :newcomer and newcomer.strength == Strength(10)
  trial.run(8 * 240)
  expect trial.news.any(item => item is :landed(:ovenbird, gap, true) and gap >= 92)
}

test "a bird that's just short of rested comes back, and so does one with no strength at all" {
  var trial = packed()
  trial.set_strength(:parula, Strength(each(0, 79)))
  trial.jolt(:parula)
  trial.run(12 * 240)
  expect trial.news.last() is some(:landed(:parula, _, false))
}

test "rested birds that are plucked off fly on, and within a minute spent newcomers replace them" {
  set_time_limit(120s)
  var world = rested_world(each(0..12)), away = Map<Warbler, F64>(), newcomers = 0
  world.pluck(570, :hard)
  for _ in 0..60 * 20 {
    for item in world.advance(0.05) {
      match item {
        :let_go(warbler, _, condition) => {
          expect condition == :rested or world.seconds > 135.0
          if condition == :rested { away[warbler] = world.seconds }
        }
        :landed(warbler, _, is_new) => {
          left_at = away.swap_remove(warbler)
          expect is_new == (left_at is not none)
          if left_at is some(then) {
            expect world.seconds - then > 15.0
            expect world.flock.bird(warbler).strength.condition() == :spent
            newcomers += 1
          }
        }
      }
    }
  }

  expect newcomers >= 5 and world.flock.roost.perched_count() == 12
}

test "a bird that flies on dwindles to nothing, and its newcomer starts outside the picture" {
  var world = rested_world(each(0..3)), departures = 0, arrivals = 0
  world.pluck(570, :hard)
  for _ in 0..30 * 60 {
    before = world.poses()
    _ = world.advance(1.0 / 60.0)
    after = world.poses()
    for pose in before {
      if after.any(other => other.warbler == pose.warbler) { continue }
      expect pose.size < 0.01 and 400.0 < pose.body.y < 452.0 and 200.0 < pose.body.x < 1200.0
      departures += 1
    }

    for pose in after {
      if before.first_where(other => other.warbler == pose.warbler) is some(earlier) {
        expect (pose.body - earlier.body).length() < 25.0
      } else {
        expect pose.body.x < -80.0 or pose.body.x > 1480.0
        arrivals += 1
      }
    }
  }

  expect departures >= 5 and arrivals >= 5
}

// A flying bird's head and body are about 70 long and 40 deep, at its full size.
fn are_overlapping(one: Pose, other: Pose) -> Bool {
  (apart, size) = (one.body - other.body, (one.size + other.size) / 2.0)
  apart.x.abs() < 70.0 * size and apart.y.abs() < 40.0 * size
}

test "birds that fly on together stay apart, once each has had a second to draw clear" {
  set_time_limit(120s)
  var world = settled_world(:calm, each(15, 100), each(0..10))
  expect world.advance(85.0) == []
  world.pluck(570, :hard)
  for _ in 0..12 * 10 {
    _ = world.advance(0.1)
    leavers = world.poses().filter(pose => {
      world.flock.bird(pose.warbler).passage is :flown_on(ticks) and ticks >= 240
    })

    for i, pose in leavers {
      expect not leavers[..i].any(other => are_overlapping(pose, other))
      expect pose.body.y > 30.0
    }
  }

  expect world.logbook.seen_off.size >= 7
}
