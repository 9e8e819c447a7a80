// The bar of controls under the picture.
import ./ship { Sea }
import ./voyage

pub view Controls() {
  <div class="controls">
    <label class="tension">
      <span aria-hidden="true">"Slack"</span>
      <input
        type="range"
        aria-label="Tension"
        min="0"
        max="100"
        value={Int(voyage.world.rope.tension)}
        on.input={voyage.set_tension(value)}
      />
      <span aria-hidden="true">"Tight"</span>
    </label>
    <div class="segmented" role="group" aria-label="The sea">
      for sea in Sea.all {
        <button aria-pressed={voyage.world.ship.sea == sea} on.click={voyage.set_sea(sea)}>
          {sea.label}
        </button>
      }
    </div>
  </div>
}
