// The bar of controls under the picture.
import icons { Icon }
import ./hook { Pluck }
import ./ship { Sea }
import ./voyage

pub view Controls() {
  <div class="controls">
    <div class="group" role="group" aria-label="The boathook">
      <span class="caption" aria-hidden="true">"Pluck"</span>
      for pluck in Pluck.all {
        <button aria-label="Pluck {pluck.manner}" on.click={voyage.pluck(pluck)}>
          {pluck.manner}
        </button>
      }
    </div>
    <button class="lift" on.click={voyage.lift_or_lower()}>
      if voyage.is_lifted {
        <Icon name={icons.arrow_down_to_line}/>
        "Lower"
      } else {
        <Icon name={icons.arrow_up_from_line}/>
        "Lift"
      }
    </button>
    <label class="tension">
      <span aria-hidden="true">"Slack"</span>
      <input
        type="range"
        aria-label="Tension"
        min="0"
        max="100"
        value={Int(voyage.world.rope.tension)}
        on.input={voyage.set_tension(value)}
      />
      <span aria-hidden="true">"Tight"</span>
    </label>
    <div class="segmented" role="group" aria-label="The sea">
      for sea in Sea.all {
        <button aria-pressed={voyage.world.ship.sea == sea} on.click={voyage.set_sea(sea)}>
          {sea.label}
        </button>
      }
    </div>
  </div>
}
