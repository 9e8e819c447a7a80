// The picture.
import ./figure { Figure }
import ./rigging { Deck, Line }
import ./seascape { Seascape }
import ./voyage

const width = 1400.0
const height = 600.0

pub view Stage() {
  <div class="stage">
    <svg id="scene" viewBox="0 0 {width} {height}" role="img" aria-label="The line">
      <Seascape seconds={voyage.world.seconds}/>
      <Deck ship={voyage.world.ship} tautness={voyage.world.rope.tautness}/>
      <Line rope={voyage.world.rope}/>
      for pose in voyage.poses { <Figure pose={pose}/> }
    </svg>
  </div>
}
