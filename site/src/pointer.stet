// What a mouse, a finger or a pen does in the picture. press.stet tells a tap from a drag.
import ./motion { Vector }
import ./press { Press, mouse_drag_distance, tap_radius }
import ./scene
import ./voyage
import ./warblers { Warbler }
import ./world { World }

// It came down at this point of the picture, and on this bird, which may have flown on since.
data Pointer { id: Int, press: Press, from: Vector, bird: Warbler? }

// There's one boathook, so the picture follows one pointer at a time. A finger that comes down
// beside it isn't followed, though it may turn this one's press into a pinch.
var followed: Pointer? = none

pub live is_pressed = @followed is not none
pub live is_dragging = @followed?.press.meaning == :drag

// A bird's drawing hears a press just before the picture does, and leaves its name here.
var bird_hit: Warbler? = none

pub fn hit_bird(warbler: Warbler) { @bird_hit = warbler }

fn screen_point(event: PointerEvent) -> Vector { Vector { x: event.client_x, y: event.client_y } }

fn scene_corner(event: PointerEvent) -> Vector {
  screen_point(event) - Vector { x: event.x, y: event.y }
}

// This is none unless the event is from the pointer that's being followed.
fn pointer_of(event: PointerEvent) -> Pointer? {
  pointer = try @followed
  if pointer.id == event.id { pointer } else { none }
}

// The same pointer can come down twice if its release was lost, and then it starts over.
pub fn start_press(event: PointerEvent) {
  hit = @bird_hit.take()
  if event.button != 0 or (@is_pressed and pointer_of(event) is none) { return }
  abandon_press()
  from = scene.point_of(event)
  bird = if hit is none { voyage.world.bird_at(from) } else { hit }
  @followed = Pointer { id: event.id, press: new_press(event), from, bird }
}

// A pen counts as a finger, since it slips and scrolls as one does.
fn new_press(event: PointerEvent) -> Press {
  if not event.touch and not event.pen { return Press.by_mouse(scene.point_of(event)) }
  can_scroll = scene.can_scroll()
  Press.by_finger(screen_point(event), scene_corner(event), :up_and_down, can_scroll: can_scroll)
}

pub fn move_press(event: PointerEvent) {
  var pointer = pointer_of(event) else return
  was_dragging = @is_dragging
  point = scene.point_of(event)
  pointer.press.move(if pointer.press.is_by_mouse() { point } else { screen_point(event) })
  @followed = pointer

  distance = point.y - pointer.from.y
  if was_dragging {
    voyage.move_drag(point.x, distance)
  } else if @is_dragging {
    voyage.start_drag(point.x, distance, late_part(event, pointer.press, distance))
  }
}

// On a small screen, a finger goes farther than a mouse before it's known to be dragging. This is
// by how much, in the picture.
fn late_part(event: PointerEvent, press: Press, distance: F64) -> F64 {
  if press.is_by_mouse() { return 0.0 }
  slip = max(tap_radius * scene.width / event.width, mouse_drag_distance)
  distance.clamp(-slip, slip) - distance.clamp(-mouse_drag_distance, mouse_drag_distance)
}

// A tap on a bird turns the binoculars on it, and one anywhere else plucks the line.
pub fn finish_press(event: PointerEvent) {
  var pointer = pointer_of(event) else return
  @followed = none
  pointer.press.lift(scene_corner(event))
  match (pointer.press.meaning, pointer.bird) {
    (:drag, _) => voyage.release_drag()
    (:tap, some(warbler)) => voyage.watch(warbler)
    (:tap, none) => voyage.pluck(:soft, spot: voyage.world.rope.spot_at(pointer.from.x))
    (:roaming | :nothing, _) => {}
  }
}

pub fn cancel_press(event: PointerEvent) {
  if pointer_of(event) is not none { abandon_press() }
}

pub fn hear_pinch() {
  if edit @followed is some(pointer) { pointer.press.join_pinch() }
}

// Nobody meant to pluck the line, so it's put back gently.
pub fn abandon_press() {
  pointer = @followed.take() else return
  if pointer.press.meaning == :drag { voyage.abandon_drag() }
}

// A button that's let go in another window is never reported.
task abandon_on_blur {
  claim World.new never called

  loop {
    await Window.wait_for(["blur"])
    abandon_press()
  }
}
