// The picture, and what the pointer does in it.
import page
import ./binoculars { lens_radius }
import ./figure { Figure }
import ./motion { Vector }
import ./pose { Pose }
import ./rigging { Boathook, Deck, Line }
import ./seascape { Rain, Seascape }
import ./svg { translate }
import ./touch { Meaning, Touch, tap_radius }
import ./voyage
import ./warblers { Warbler }
import ./world { World }

const width = 1400.0
const height = 600.0

// A mouse's press becomes a drag once it has moved this far up or down.
const drag_distance = 8.0

// In a window like this, stage.css leaves a sideways swipe to the browser.
const narrow_window = "(width < 52rem)"

// A pen counts as a finger, since it slips and scrolls as one does.
type Pointer = mouse(is_drag: Bool) | finger(Touch)

// The bird is the one that was under the pointer when it came down, and may have flown on since.
data Press { id: Int, pointer: Pointer, from: Vector, bird: Warbler? }

fn Press.meaning(self) -> Meaning {
  match @pointer {
    :mouse(is_drag) => if is_drag { :drag } else { :tap }
    :finger(touch) => touch.meaning
  }
}

// There's one boathook, so only the first finger down counts.
var press: Press? = none

pub live is_dragging = @press?.meaning() == :drag

// A bird's drawing hears a press just before the picture does, and leaves its name here.
var bird_hit: Warbler? = none

// The event gives pixels on the screen, and the picture may be drawn at any size.
fn scene_point(event: PointerEvent) -> Vector {
  Vector { x: event.x, y: event.y } * (width / event.width)
}

fn screen_point(event: PointerEvent) -> Vector { Vector { x: event.client_x, y: event.client_y } }

fn scene_corner(event: PointerEvent) -> Vector {
  screen_point(event) - Vector { x: event.x, y: event.y }
}

fn press_of(event: PointerEvent) -> Press? {
  current = try @press
  if current.id == event.id { current } else { none }
}

// The same pointer can come down twice if its release was lost, and then it starts over.
fn start_press(event: PointerEvent) {
  hit = @bird_hit.take()
  if event.button != 0 or (@press is not none and press_of(event) is none) { return }
  abandon_press()
  from = scene_point(event)
  bird = if hit is none { voyage.world.bird_at(from) } else { hit }
  @press = Press { id: event.id, pointer: new_pointer(event), from, bird }
}

fn new_pointer(event: PointerEvent) -> Pointer {
  if not event.touch and not event.pen { return :mouse(false) }
  can_scroll = Window.matches_media(narrow_window)
  :finger(Touch(screen_point(event), scene_corner(event), :up_and_down, can_scroll: can_scroll))
}

fn move_press(event: PointerEvent) {
  var current = press_of(event) else return
  point = scene_point(event)
  distance = point.y - current.from.y
  match edit current.pointer {
    :mouse(is_drag) => if distance.abs() >= drag_distance { is_drag = true }
    :finger(touch) => touch.move(screen_point(event))
  }

  @press = current
  if @is_dragging {
    voyage.drag(point.x, distance, late: late_part(event, current, distance))
  }
}

// On a small screen, a finger goes farther than a mouse before it's known to be dragging. This is
// by how much, in the picture.
fn late_part(event: PointerEvent, current: Press, distance: F64) -> F64 {
  if current.pointer is :mouse(_) { return 0.0 }
  slip = max(tap_radius * width / event.width, drag_distance)
  distance.clamp(-slip, slip) - distance.clamp(-drag_distance, drag_distance)
}

// A tap on a bird turns the binoculars on it, and one anywhere else plucks the line.
fn finish_press(event: PointerEvent) {
  var current = press_of(event) else return
  @press = none
  if edit current.pointer is :finger(touch) { touch.lift(scene_corner(event)) }
  match (current.meaning(), current.bird) {
    (:drag, _) => voyage.release_drag()
    (:tap, some(warbler)) => voyage.watch(warbler)
    (:tap, none) => voyage.pluck(:soft, spot: voyage.world.rope.spot_at(current.from.x))
    (:roaming | :nothing, _) => {}
  }
}

pub fn hear_pinch() {
  if edit @press is some(Press { pointer: :finger(touch), .. }) { touch.join_pinch() }
}

// Nobody meant to pluck the line, so it's put back gently.
fn abandon_press() {
  current = @press.take() else return
  if current.meaning() == :drag { voyage.abandon_drag() }
}

// A button that's let go in another window is never reported.
task abandon_on_blur {
  claim World.new never called

  loop {
    await Window.wait_for(["blur"])
    abandon_press()
  }
}

// The picture is only wider than its frame in a narrow window.
fn scroll_to_middle() {
  if not Window.matches_media("(max-width: 52rem)") { return }
  frame = page.rect("#stage") else return
  scene = page.rect("#scene") else return
  Window.scroll("stage", ((scene.width - frame.width) / 2.0).to_int_clamped(0), 0)
}

pub view Stage() {
  <div id="stage" class="stage" on.mount={scroll_to_middle()}>
    <svg
      id="scene"
      class.pressed={@press is not none}
      viewBox="0 0 {width} {height}"
      role="img"
      aria-label="A line between two masts, with {voyage.world.flock.roost.perched_count()} of 12 warblers on it"
      on.pointerdown={start_press(event)}
      on.pointermove={move_press(event)}
      on.pointerup={finish_press(event)}
      on.pointercancel={if press_of(event) is not none { abandon_press() }}
      // The browser judges a finger later, and mustn't scroll for one that has taken the line.
      on.touchmove={if @is_dragging { event.prevent_default() }}
      // A menu swallows a mouse's release. A resting finger sends this too, and may still drag.
      on.contextmenu={if not event.touch { abandon_press() }}
    >
      <Seascape seconds={voyage.world.seconds}/>
      for pose in voyage.poses if pose.layer == :beyond { <Target pose={pose}/> }
      <Deck ship={voyage.world.ship} tautness={voyage.world.rope.tautness}/>
      if voyage.poses.any(pose => pose.warbler == voyage.lens.warbler) {
        <circle class="watched" r={lens_radius} transform={translate(voyage.lens.center)}/>
      }

      <Line rope={voyage.world.rope}/>
      for pose in voyage.poses if pose.layer != :beyond { <Target pose={pose}/> }
      <Boathook hook={voyage.world.hook}/>
      <Rain seconds={voyage.world.seconds}/>
    </svg>
  </div>
}

view Target(pose: Pose) {
  <g on.pointerdown={@bird_hit = pose.warbler}><Figure pose={pose}/></g>
}
