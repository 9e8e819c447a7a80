// The whole flock at a glance, with each bird's strength and how near it is to letting go.
import icons { Icon }
import ./figure { Figure }
import ./pose { portrait }
import ./voyage
import ./warblers { Warbler }

pub view Roster() {
  live perched = voyage.world.flock.roost.perched_count()

  <section aria-label="The flock">
    <div class="heading">
      <h2>"The flock"</h2>
      <p class="tally">"{@perched} perched, {Warbler.all.size - @perched} flying"</p>
    </div>
    <div class="tiles">
      for warbler in Warbler.all {
        <Tile warbler={warbler} shaking={voyage.world.flock.shaking(warbler)}/>
      }
    </div>
    <p class="hint">
      "Jumpiest kind first. The number is a bird’s strength, and it lets go when its bar overflows. "
      "A tick means seen off."
    </p>
  </section>
}

view Tile(warbler: Warbler, shaking: Int?) {
  live percent = 100 * (shaking else 0) / voyage.world.flock.bird(warbler).tolerance()
  live is_seen_off = voyage.world.logbook.seen_off.has(warbler)

  <button
    class="plain tile"
    class.away={shaking is none}
    aria-label={warbler.title}
    aria-describedby="standing-{warbler.name}"
    aria-pressed={voyage.lens.warbler == warbler}
    data-tip={warbler.title}
    on.click={voyage.watch(warbler)}
  >
    <span id="standing-{warbler.name}" class="standing">
      <StrengthBadge warbler={warbler}/>
      if @is_seen_off {
        <span class="seen-off">
          <Icon name={icons.check}/><span class="sr-only">", seen off"</span>
        </span>
      }
    </span>
    <Portrait warbler={warbler}/>
    if shaking is none { <span class="wings"><Icon name={icons.wind}/></span> }
    <span class="bar">
      <span class="fill" class.near={@percent >= 70} style.width="{@percent}%"></span>
    </span>
  </button>
}

view StrengthBadge(warbler: Warbler) {
  live strength = voyage.world.flock.bird(warbler).strength

  if voyage.world.flock.bird(warbler).has_flown_on() {
    <span class="strength">
      <span aria-hidden="true">"–"</span><span class="sr-only">"Flown on"</span>
    </span>
  } else {
    <span class="strength {@strength.condition().name}">
      <span class="sr-only">"{@strength.condition().label}, strength "</span>
      "{@strength.points()}"
    </span>
  }
}

view Portrait(warbler: Warbler) {
  <svg class="portrait" viewBox="-40 -43 82 82" aria-hidden="true">
    <Figure pose={portrait(warbler)}/>
  </svg>
}
