// What a mouse, a finger or a pen does in the picture.
import ./motion { Vector }
import ./scene
import ./touch { Meaning, Touch, tap_radius }
import ./voyage
import ./warblers { Warbler }
import ./world { World }

// A mouse's press becomes a drag once it has moved this far up or down.
const drag_distance = 8.0

// A pen counts as a finger, since it slips and scrolls as one does.
type Pointer = mouse(is_drag: Bool) | finger(Touch)

// The bird is the one that was under the pointer when it came down, and may have flown on since.
data Press { id: Int, pointer: Pointer, from: Vector, bird: Warbler? }

fn Press.meaning(self) -> Meaning {
  match @pointer {
    :mouse(is_drag) => if is_drag { :drag } else { :tap }
    :finger(touch) => touch.meaning
  }
}

// There's one boathook, so the picture follows one press at a time. A finger that comes down beside
// it gets no press of its own, though it may turn this one into a pinch.
var press: Press? = none

pub live is_pressed = @press is not none
pub live is_dragging = @press?.meaning() == :drag

// A bird's drawing hears a press just before the picture does, and leaves its name here.
var bird_hit: Warbler? = none

pub fn hit_bird(warbler: Warbler) { @bird_hit = warbler }

fn screen_point(event: PointerEvent) -> Vector { Vector { x: event.client_x, y: event.client_y } }

fn scene_corner(event: PointerEvent) -> Vector {
  screen_point(event) - Vector { x: event.x, y: event.y }
}

fn press_of(event: PointerEvent) -> Press? {
  current = try @press
  if current.id == event.id { current } else { none }
}

// The same pointer can come down twice if its release was lost, and then it starts over.
pub fn start_press(event: PointerEvent) {
  hit = @bird_hit.take()
  if event.button != 0 or (@press is not none and press_of(event) is none) { return }
  abandon_press()
  from = scene.point_of(event)
  bird = if hit is none { voyage.world.bird_at(from) } else { hit }
  @press = Press { id: event.id, pointer: new_pointer(event), from, bird }
}

fn new_pointer(event: PointerEvent) -> Pointer {
  if not event.touch and not event.pen { return :mouse(false) }
  can_scroll = scene.can_scroll()
  :finger(Touch(screen_point(event), scene_corner(event), :up_and_down, can_scroll: can_scroll))
}

pub fn move_press(event: PointerEvent) {
  var current = press_of(event) else return
  point = scene.point_of(event)
  distance = point.y - current.from.y
  match edit current.pointer {
    :mouse(is_drag) => if distance.abs() >= drag_distance { is_drag = true }
    :finger(touch) => touch.move(screen_point(event))
  }

  @press = current
  if @is_dragging {
    voyage.drag(point.x, distance, late: late_part(event, current, distance))
  }
}

// On a small screen, a finger goes farther than a mouse before it's known to be dragging. This is
// by how much, in the picture.
fn late_part(event: PointerEvent, current: Press, distance: F64) -> F64 {
  if current.pointer is :mouse(_) { return 0.0 }
  slip = max(tap_radius * scene.width / event.width, drag_distance)
  distance.clamp(-slip, slip) - distance.clamp(-drag_distance, drag_distance)
}

// A tap on a bird turns the binoculars on it, and one anywhere else plucks the line.
pub fn finish_press(event: PointerEvent) {
  var current = press_of(event) else return
  @press = none
  if edit current.pointer is :finger(touch) { touch.lift(scene_corner(event)) }
  match (current.meaning(), current.bird) {
    (:drag, _) => voyage.release_drag()
    (:tap, some(warbler)) => voyage.watch(warbler)
    (:tap, none) => voyage.pluck(:soft, spot: voyage.world.rope.spot_at(current.from.x))
    (:roaming | :nothing, _) => {}
  }
}

pub fn cancel_press(event: PointerEvent) {
  if press_of(event) is not none { abandon_press() }
}

pub fn hear_pinch() {
  if edit @press is some(Press { pointer: :finger(touch), .. }) { touch.join_pinch() }
}

// Nobody meant to pluck the line, so it's put back gently.
pub fn abandon_press() {
  current = @press.take() else return
  if current.meaning() == :drag { voyage.abandon_drag() }
}

// A button that's let go in another window is never reported.
task abandon_on_blur {
  claim World.new never called

  loop {
    await Window.wait_for(["blur"])
    abandon_press()
  }
}
