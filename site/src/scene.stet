// The picture's size, and where it lies in the window. Its own distances are in millimeters.
import page
import ./motion { Vector }

pub const width = 1400.0
pub const height = 600.0

// In a narrow window the picture is wider than its frame, and stage.css leaves a sideways swipe to
// the browser.
pub fn can_scroll() -> Bool { Window.matches_media("(width < 52rem)") }

pub fn scroll_to_middle() {
  if not can_scroll() { return }
  frame = page.rect("#stage") else return
  picture = page.rect("#scene") else return
  Window.scroll("stage", ((picture.width - frame.width) / 2.0).to_int_clamped(0), 0)
}

// An event gives pixels on the screen, and the picture may be drawn at any size.
pub fn point_of(event: PointerEvent) -> Vector {
  Vector { x: event.x, y: event.y } * (width / event.width)
}
