// How page tests move the mouse and their fingers, and where to.
import random { Rng }
import test_tabs { BrowserTab, css }
import ../motion { Vector }
import ../warblers { Warbler }
import ./readings { part_of, watched }

// The mouse's points are in millimeters of the picture.
pub fn point_in_scene(tab: BrowserTab, x: F64, y: F64) { tab.point_at(css("#scene"), x, y) }

pub fn press_in_scene(tab: BrowserTab, x: F64, y: F64) {
  point_in_scene(tab, x, y)
  tab.pointer_down()
}

pub fn click_in_scene(tab: BrowserTab, x: F64, y: F64) {
  press_in_scene(tab, x, y)
  tab.pointer_up()
}

// A finger's points are in pixels from the window's top left corner, however the page has scrolled.
pub fn touch_at(tab: BrowserTab, point: Vector, finger: Int = 1) {
  page = tab.bounding_box(css("main"))
  tab.finger_down(css("main"), point.x - page.x, point.y - page.y, finger: finger)
}

pub fn slide_to(tab: BrowserTab, point: Vector, finger: Int = 1) {
  page = tab.bounding_box(css("main"))
  tab.finger_move(css("main"), point.x - page.x, point.y - page.y, finger: finger)
}

pub fn tap(tab: BrowserTab, point: Vector) {
  touch_at(tab, point)
  tab.finger_up()
}

pub fn swipe(tab: BrowserTab, from: Vector, travel: Vector) {
  touch_at(tab, from)
  slide_to(tab, from + travel)
  tab.finger_up()
}

// Goes up to 30 pixels in any direction, so that it may turn before or after it has been judged,
// and then 60 in any other.
pub fn bent_swipe(tab: BrowserTab, from: Vector, edit rng: Rng) {
  bend = from + Vector { x: 30.0 * rng.float() }.rotated(360.0 * rng.float())
  touch_at(tab, from)
  slide_to(tab, bend)
  slide_to(tab, bend + Vector { x: 60.0 }.rotated(360.0 * rng.float()))
  tab.finger_up()
}

// The point of the slider's track where the knob would be at this tension.
pub fn on_slider(tab: BrowserTab, tension: Int) -> Vector {
  track = tab.bounding_box("Tension")
  Vector {
    x: track.x + 8.0 + (track.width - 16.0) * F64(tension) / 100.0,
    y: track.y + track.height / 2.0,
  }
}

// Where a point of the picture is in the window, in pixels.
pub fn on_screen(tab: BrowserTab, point: Vector) -> Vector {
  picture = tab.bounding_box(css("#scene"))
  Vector { x: picture.x, y: picture.y } + point * (picture.width / 1400.0)
}

// The bird that's nearest the middle of the line, of those that aren't being watched.
pub fn other_bird(tab: BrowserTab) -> (Warbler, Vector) {
  title = watched(tab)
  (warbler, body) = Warbler.all
      .filter(warbler => warbler.title != title)
      .map(warbler => (warbler, part_of(tab, warbler.name, "body")))
      .min_by(((_, body)) => (body.x - 700.0).abs().to_int_clamped(0))
    else panic("there are no birds")
  (warbler, on_screen(tab, body))
}

pub type Site = bird | sky | slider | title

// Each finger has a point of its own at each site.
pub fn point_on(tab: BrowserTab, site: Site, finger: Int) -> Vector {
  match site {
    :bird => other_bird(tab).1 + Vector { y: F64(finger) }
    :sky => Vector { x: 100.0 * F64(finger), y: 150.0 }
    :slider => on_slider(tab, 40 * finger)
    :title => Vector { x: 100.0 * F64(finger), y: 30.0 }
  }
}
