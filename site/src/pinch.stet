// Two fingers that are down before either has begun a drag are trying to zoom, so neither the
// picture nor the slider heeds them.
import browser
import ./pointer
import ./slider

// The second finger may land anywhere in the window.
pub fn listen() {
  browser.document.on_touchstart(event => count_fingers(event.touches.size))
}

// A finger that's dragging is no half of a pinch, so it isn't counted. That lets one hand work the
// slider while the other holds the line.
fn count_fingers(fingers: Int) {
  free_fingers = fingers - Int(pointer.is_dragging) - Int(slider.is_dragging)
  if free_fingers < 2 { return }
  pointer.hear_pinch()
  slider.hear_pinch()
}
