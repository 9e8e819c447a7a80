// What the page tests use to read the drawing back.
import random { Rng }
import test_tabs { BrowserTab, css, open_blank_tab, open_tab, role, wait }
import ./motion { Vector }

// Opens the page in a flat calm, where nothing moves unless the test moves it.
pub fn open_calm() -> BrowserTab {
  tab = open_tab("/")
  tab.click("Calm")
  tab.set_frame_rate(10)
  tab
}

pub fn numbers_in(tab: BrowserTab, selector: Str, attribute: Str) -> List<F64> {
  text = tab.attribute(css(selector), attribute) else panic("{selector} has no {attribute}")
  text.replace("(", " ").replace(")", " ").words().list().filter_map(word => word.to_float())
}

// The line's ends are 262 down the picture, and its middle is the 20th of its 39 points.
pub fn sag(tab: BrowserTab) -> F64 { numbers_in(tab, "#scene .line", "d")[39] - 262.0 }

// The least sag in the next three seconds.
pub fn highest_swing(tab: BrowserTab) -> F64 {
  var highest = sag(tab)
  for _ in 0..30 {
    wait(100ms)
    highest = min(highest, sag(tab))
  }

  highest
}

// Where a part of a bird is drawn, such as its "head" or its "body".
pub fn part_of(tab: BrowserTab, kind: Str, part: Str) -> Vector {
  numbers = numbers_in(tab, "#scene .kind-{kind} .{part}", "transform")
  Vector { x: numbers[0], y: numbers[1] }
}

pub fn point_in_scene(tab: BrowserTab, x: F64, y: F64) { tab.point_at(css("#scene"), x, y) }

// Waits until every bird has 100, which takes until 2:10, and turns the binoculars on the Redstart.
pub fn open_rested() -> BrowserTab {
  tab = open_calm()
  tab.click("American Redstart")
  wait(130s)
  tab
}

// Opens the page in a calm, on a touch screen.
pub fn open_phone(width: Int = 390, height: Int = 664) -> BrowserTab {
  tab = open_blank_tab()
  tab.add_touch_screen()
  tab.resize(width, height)
  tab.set_frame_rate(10)
  tab.visit("/")
  tab.click("Calm")
  tab
}

// A finger's points are in pixels from the window's top left corner, however the page has scrolled.
pub fn touch_at(tab: BrowserTab, point: Vector, finger: Int = 1) {
  page = tab.bounding_box(css("main"))
  tab.finger_down(css("main"), point.x - page.x, point.y - page.y, finger: finger)
}

pub fn slide_to(tab: BrowserTab, point: Vector, finger: Int = 1) {
  page = tab.bounding_box(css("main"))
  tab.finger_move(css("main"), point.x - page.x, point.y - page.y, finger: finger)
}

pub fn swipe(tab: BrowserTab, from: Vector, travel: Vector) {
  touch_at(tab, from)
  slide_to(tab, from + travel)
  tab.finger_up()
}

// Goes up to 30 pixels in any direction, so that it may turn before or after it has been judged,
// and then 60 in any other.
pub fn bent_swipe(tab: BrowserTab, from: Vector, edit rng: Rng) {
  bend = from + Vector { x: 30.0 * rng.float() }.rotated(360.0 * rng.float())
  touch_at(tab, from)
  slide_to(tab, bend)
  slide_to(tab, bend + Vector { x: 60.0 }.rotated(360.0 * rng.float()))
  tab.finger_up()
}

// The point of the slider's track where the knob would be at this tension.
pub fn on_slider(tab: BrowserTab, tension: Int) -> Vector {
  track = tab.bounding_box("Tension")
  Vector {
    x: track.x + 8.0 + (track.width - 16.0) * F64(tension) / 100.0,
    y: track.y + track.height / 2.0,
  }
}

// The button's tooltip says "Pause" too.
pub fn is_paused(tab: BrowserTab) -> Bool {
  tab.attribute(role(:button, "Pause"), "aria-pressed") == "true"
}

pub fn expect_nothing_happened(tab: BrowserTab) {
  expect tab.value("Tension") == "15" and tab.texts(css(".tally")) == ["12 perched, 0 flying"]
  expect tab.count(css(".entries .quiet")) == 1 and tab.texts(css(".score")) == ["0 of 5 feats"]
}
