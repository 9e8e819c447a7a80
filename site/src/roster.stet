// The whole flock at a glance, with how near each bird is to letting go.
import icons { Icon }
import ./figure { Figure }
import ./pose { portrait }
import ./voyage
import ./warblers { Warbler }

pub view Roster() {
  live perched = voyage.world.flock.roost.perched_count()

  <section aria-label="The flock">
    <div class="heading">
      <h2>"The flock"</h2>
      <p class="tally">"{@perched} perched, {Warbler.all.size - @perched} flying"</p>
    </div>
    <div class="tiles">
      for warbler in Warbler.all {
        <Tile warbler={warbler} shaking={voyage.world.flock.shaking(warbler)}/>
      }
    </div>
    <p class="hint">"From jumpiest to steadiest. A bird lets go when its bar overflows."</p>
  </section>
}

view Tile(warbler: Warbler, shaking: Int?) {
  live percent = 100 * (shaking else 0) / voyage.world.flock.bird(warbler).tolerance()

  <button
    class="plain tile"
    class.away={shaking is none}
    aria-label={warbler.title}
    aria-pressed={voyage.lens.warbler == warbler}
    data-tip={warbler.title}
    on.click={voyage.watch(warbler)}
  >
    <Portrait warbler={warbler}/>
    if shaking is none { <span class="wings"><Icon name={icons.wind}/></span> }
    <span class="bar">
      <span class="fill" class.near={@percent >= 70} style.width="{@percent}%"></span>
    </span>
  </button>
}

view Portrait(warbler: Warbler) {
  <svg class="portrait" viewBox="-40 -43 82 82" aria-hidden="true">
    <Figure pose={portrait(warbler)}/>
  </svg>
}
