// Two fingers that are down before either has begun a drag are trying to zoom, so neither the
// picture nor the slider heeds them.
import browser
import ./slider
import ./stage

// The second finger may land anywhere in the window.
pub fn listen() {
  browser.document.on_touchstart(event => count_fingers(event.touches.size))
}

fn count_fingers(fingers: Int) {
  if fingers - Int(stage.is_dragging) - Int(slider.is_dragging) < 2 { return }
  stage.hear_pinch()
  slider.hear_pinch()
}
