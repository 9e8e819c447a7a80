// The bar of controls under the picture.
import icons { Icon }
import ./hook { Pluck }
import ./keys
import ./ship { Sea }
import ./slider { TensionSlider }
import ./sound
import ./voyage

pub view Controls() {
  <div class="controls">
    <HookButtons/>
    <TensionSlider/>
    <SeaButtons/>
    <WatchingButtons/>
  </div>
}

view HookButtons() {
  <div class="group" role="group" aria-label="The boathook">
    <span class="caption" aria-hidden="true">"Pluck"</span>
    for pluck in Pluck.all {
      <button aria-label="Pluck {pluck.manner}" on.click={voyage.pluck(pluck)}>
        {pluck.manner}
      </button>
    }

    <button class="lift" on.click={voyage.lift_or_lower()}>
      <Icon
        name={if voyage.is_lifted { icons.arrow_down_to_line } else { icons.arrow_up_from_line }}
      />
      if voyage.is_lifted { "Lower" } else { "Lift" }
    </button>
  </div>
}

view SeaButtons() {
  <div class="segmented" role="group" aria-label="The sea">
    for sea in Sea.all {
      <button aria-pressed={voyage.world.ship.sea == sea} on.click={voyage.set_sea(sea)}>
        {sea.label}
      </button>
    }
  </div>
}

view WatchingButtons() {
  <div class="group" role="group" aria-label="Watching">
    <button class="ghost" aria-pressed={voyage.is_slow} on.click={voyage.toggle_slow_motion()}>
      <Icon name={icons.snail}/>
      "Slow motion"
    </button>
    <IconButton label="Pause" aria-pressed={voyage.is_paused} on.click={voyage.toggle_pause()}>
      <Icon name={icons.pause}/>
    </IconButton>
    <IconButton label="Sound" aria-pressed={sound.is_on} on.click={sound.toggle()}>
      <Icon name={if sound.is_on { icons.volume_2 } else { icons.volume_x }}/>
    </IconButton>
    <IconButton label="How it works" on.click={keys.open_help()}>
      <Icon name={icons.info}/>
    </IconButton>
  </div>
}

view IconButton(label: Str, children: view(), ...button) {
  <button class="ghost icon" aria-label={label} data-tip={label} ...>children()</button>
}
