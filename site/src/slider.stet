// The tension slider. The browser moves its knob to a finger as soon as that lands, even if it has
// come to scroll, so the line only follows once the finger has turned out to be a tap or a drag.
import browser
import page
import ./motion { Vector }
import ./press { Press }
import ./voyage

// This goes by touch events, since a finger that lands during a scroll sends no pointer events.
var touch: Press? = none

// Where the browser put the knob for a finger that may still be a tap.
var offer: Int? = none

pub live is_dragging = @touch?.meaning == :drag

// Where the first of the fingers that are on the slider is, if any is.
fn finger_point(handle: EventHandle) -> Vector? {
  event = try (try browser.event_of(handle)).as<browser.TouchEvent>()
  finger = try event.target_touches.first()
  Vector { x: finger.client_x, y: finger.client_y }
}

fn slider_corner() -> Vector {
  box = page.rect("#tension") else panic("the slider isn't drawn")
  Vector { x: box.x, y: box.y }
}

fn start_touch(point: Vector?) {
  if @touch is none {
    @touch = point.map(from => Press.by_finger(from, slider_corner(), :sideways))
  }
}

fn move_touch(point: Vector?) {
  if edit @touch is some(current) and point is some(to) { current.move(to) }
}

pub fn hear_pinch() {
  if edit @touch is some(current) { current.join_pinch() }
}

fn hear_knob(tension: Int) {
  match @touch?.meaning {
    none | some(:drag) => voyage.set_tension(tension)
    some(:tap) => @offer = tension
    some(:roaming | :nothing) => {}
  }
}

fn finish_touch() {
  if edit @touch is some(current) { current.lift(slider_corner()) }
  if @touch?.meaning == :tap and @offer is some(tension) { voyage.set_tension(tension) }
  forget_touch()
}

fn forget_touch() { (@touch, @offer) = (none, none) }

pub view TensionSlider() {
  <label class="tension">
    <span aria-hidden="true">"Slack"</span>
    <input
      id="tension"
      type="range"
      aria-label="Tension"
      min="0"
      max="100"
      value={Int(voyage.world.rope.tension)}
      on.input={hear_knob(value)}
      on.touchstart={start_touch(finger_point(event.handle))}
      on.touchmove={move_touch(finger_point(event.handle))}
      on.touchend={if finger_point(event.handle) is none { finish_touch() }}
      on.touchcancel={if finger_point(event.handle) is none { forget_touch() }}
    />
    <span aria-hidden="true">"Tight"</span>
  </label>
}
