// What the birdwatcher sees through the binoculars: one bird, and a trace of its last few seconds.
import ./motion { Vector }
import ./warblers { Warbler }
import ./world { World }

pub const trace_seconds = 5.0

// The heights are in the picture, so a larger one is lower. The head's is that of the point that
// it's held over, which makes the two equal for a bird at ease.
pub data Sample { seconds: F64, feet: F64, head: F64 }

pub type Lens {
  pub readonly warbler: Warbler,
  pub readonly center: Vector,
  // The trace stops when the bird lets go, to show what made it, and starts over when it lands.
  // A newcomer has none until then.
  pub readonly samples: List<Sample> = [],
  was_flying: Bool = false,
}

pub fn Lens.new(world: World, warbler: Warbler) -> Lens {
  var lens = Lens { warbler, center: middle_of(world, warbler) }
  lens.follow(world)
  lens
}

// The binoculars keep to a perched bird's head, so they're still for as long as it is.
fn middle_of(world: World, warbler: Warbler) -> Vector {
  pose = world.pose(warbler)
  if pose.wingbeat is not none { return pose.body }
  pose.head + pose.scaled(Vector { x: -13.0, y: 27.0 })
}

pub fn Lens.follow(edit self, world: World) {
  @center = middle_of(world, @warbler)
  is_flying = world.flock.roost.place(@warbler) == :flying
  is_new = world.flock.bird(@warbler).passage == :newcomer
  if is_new or (@was_flying and not is_flying) { @samples.clear() }
  @was_flying = is_flying
  if is_flying { return }

  posture = world.flock.bird(@warbler).posture
  @samples.retain(sample => world.seconds - trace_seconds <= sample.seconds < world.seconds)
  @samples.push(Sample { seconds: world.seconds, feet: posture.feet.y, head: posture.anchor.y })
}

pub data Trace { feet: List<Vector> = [], head: List<Vector> = [] }

// Fits the samples into a box, with the newest at its right edge. The scale is never so large that
// a tremor looks like a swing.
pub fn plot(samples: [Sample], width: F64, height: F64) -> Trace {
  newest = samples.last() else return Trace {}
  var top = newest.feet, bottom = newest.feet
  for sample in samples {
    top = min(top, min(sample.feet, sample.head))
    bottom = max(bottom, max(sample.feet, sample.head))
  }

  scale = height / max(bottom - top, 40.0)
  var trace = Trace {}
  for sample in samples {
    x = width * (1.0 - (newest.seconds - sample.seconds) / trace_seconds)
    trace.feet.push(Vector { x, y: height / 2.0 + scale * (sample.feet - (top + bottom) / 2.0) })
    trace.head.push(Vector { x, y: height / 2.0 + scale * (sample.head - (top + bottom) / 2.0) })
  }

  trace
}
