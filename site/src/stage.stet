// The picture, drawn from back to front.
import ./binoculars { lens_radius }
import ./figure { Figure }
import ./pointer
import ./pose { Pose }
import ./rigging { Boathook, Deck, Line }
import ./scene
import ./seascape { Rain, Seascape }
import ./svg { translate }
import ./voyage

pub view Stage() {
  <div id="stage" class="stage" on.mount={scene.scroll_to_middle()}>
    <svg
      id="scene"
      class.pressed={pointer.is_pressed}
      viewBox="0 0 {scene.width} {scene.height}"
      role="img"
      aria-label="A line between two masts, with {voyage.world.flock.roost.perched_count()} of 12 warblers on it"
      on.pointerdown={pointer.start_press(event)}
      on.pointermove={pointer.move_press(event)}
      on.pointerup={pointer.finish_press(event)}
      on.pointercancel={pointer.cancel_press(event)}
      // The browser judges a finger later, and mustn't scroll for one that has taken the line.
      on.touchmove={if pointer.is_dragging { event.prevent_default() }}
      // A menu swallows a mouse's release. A resting finger sends this too, and may still drag.
      on.contextmenu={if not event.touch { pointer.abandon_press() }}
    >
      <Seascape seconds={voyage.world.seconds}/>
      for pose in voyage.poses if pose.layer == :beyond { <Target pose={pose}/> }
      <Deck ship={voyage.world.ship} tautness={voyage.world.rope.tautness}/>
      if voyage.poses.any(pose => pose.warbler == voyage.lens.warbler) {
        <circle class="watched" r={lens_radius} transform={translate(voyage.lens.center)}/>
      }

      <Line rope={voyage.world.rope}/>
      for pose in voyage.poses if pose.layer != :beyond { <Target pose={pose}/> }
      <Boathook hook={voyage.world.hook}/>
      <Rain seconds={voyage.world.seconds}/>
    </svg>
  </div>
}

view Target(pose: Pose) {
  <g on.pointerdown={pointer.hit_bird(pose.warbler)}><Figure pose={pose}/></g>
}
