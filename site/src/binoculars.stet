// A close look at one bird.
import ./figure { Figure }
import ./lens { Sample, plot }
import ./rigging { Line }
import ./svg { pair, path_through }
import ./motion { Vector }
import ./voyage
import ./warblers { Warbler }

pub const lens_radius = 62.0

pub view Binoculars() {
  live warbler = voyage.lens.warbler

  <section class="binoculars" aria-label="Binoculars">
    <CloseUp/>
    <div class="name">
      <h2>{@warbler.title}</h2>
      <p class="facts">"{@warbler.grams} g · needs {@warbler.width} mm of line"</p>
    </div>
    <Feeding warbler={@warbler}/>
    <div class="notes">
      <Readings warbler={@warbler}/>
      <Trace samples={voyage.lens.samples}/>
    </div>
  </section>
}

view Feeding(warbler: Warbler) {
  live bird = voyage.world.flock.bird(warbler)

  <div class="feeding">
    // A button that was really disabled would lose the keyboard's focus at each mealworm.
    <button
      class="primary"
      aria-disabled={not voyage.world.can_feed(warbler)}
      on.click={voyage.feed()}
    >
      "Feed, {voyage.world.tin} left"
    </button>
    <p class="meal">
      if voyage.world.flock.is_eating(warbler) {
        "Eating"
      } else if @bird.mealworm > 0 and not @bird.has_flown_on() {
        "Holding a mealworm"
      }
    </p>
  </div>
}

// Nothing is known of a bird that has flown on.
view Readings(warbler: Warbler) {
  live activity = voyage.world.flock.activity(warbler)
  live strength = voyage.world.flock.bird(warbler).strength
  live tolerance = voyage.world.flock.bird(warbler).tolerance()

  <p class="condition">
    if @activity != :flown_on {
      "{@strength.condition().label}, strength {@strength.points()}"
    }
  </p>
  <p class="reading">
    <span class="activity">{@activity.label}</span>
    <span class="shaking">
      if voyage.world.flock.shaking(warbler) is some(shaking) {
        "Shaking {shaking}, tolerates {@tolerance}"
      } else if @activity != :flown_on {
        "Tolerates {@tolerance}"
      }
    </span>
  </p>
}

view CloseUp() {
  live center = voyage.lens.center
  live corner = @center - Vector { x: lens_radius, y: lens_radius }
  live nearby = voyage.poses.filter(pose => (pose.body - @center).length() < 2.0 * lens_radius)

  <svg
    class="lens"
    viewBox="{pair(@corner)} {2.0 * lens_radius} {2.0 * lens_radius}"
    role="img"
    aria-label="The {voyage.lens.warbler.title}, close up"
  >
    for pose in @nearby if pose.layer == :beyond { <Figure pose={pose}/> }
    <Line rope={voyage.world.rope}/>
    for pose in @nearby if pose.layer != :beyond { <Figure pose={pose}/> }
  </svg>
}

view Trace(samples: [Sample]) {
  live trace = plot(samples, 300.0, 60.0)

  <svg
    class="trace"
    viewBox="0 -6 300 72"
    preserveAspectRatio="none"
    role="img"
    aria-label="The height of its head and its feet"
  >
    if not @trace.feet.is_empty() {
      <path class="of-feet" d={path_through(@trace.feet)}/>
      <path class="of-head" d={path_through(@trace.head)}/>
    }
  </svg>
  <p class="legend">
    <span class="of-head">"head"</span>
    <span class="of-feet">"feet"</span>
    <span class="span">"last 5 s perched"</span>
  </p>
}
