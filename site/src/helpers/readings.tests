// What page tests use to read the page back.
import test_tabs { BrowserTab, css, role, wait }
import ../motion { Vector }

pub fn numbers_in(tab: BrowserTab, selector: Str, attribute: Str) -> List<F64> {
  text = tab.attribute(css(selector), attribute) else panic("{selector} has no {attribute}")
  text.replace("(", " ").replace(")", " ").words().list().filter_map(word => word.to_float())
}

// The line's ends are 262 down the picture, and its middle is the 20th of its 39 points.
pub fn sag(tab: BrowserTab) -> F64 { numbers_in(tab, "#scene .line", "d")[39] - 262.0 }

// The least sag in the next three seconds.
pub fn highest_swing(tab: BrowserTab) -> F64 {
  var highest = sag(tab)
  for _ in 0..30 {
    wait(100ms)
    highest = min(highest, sag(tab))
  }

  highest
}

// Where a part of a bird is drawn, such as its "head" or its "body".
pub fn part_of(tab: BrowserTab, kind: Str, part: Str) -> Vector {
  numbers = numbers_in(tab, "#scene .kind-{kind} .{part}", "transform")
  Vector { x: numbers[0], y: numbers[1] }
}

pub fn is_perched(tab: BrowserTab, kind: Str) -> Bool {
  tab.count(css("#scene .kind-{kind}:not(.flying)")) == 1
}

pub fn hook_x(tab: BrowserTab) -> F64 { numbers_in(tab, ".boathook", "transform")[0] }

pub fn hook_y(tab: BrowserTab) -> F64 { numbers_in(tab, ".boathook", "transform")[1] }

// The name of the bird that's in the binoculars.
pub fn watched(tab: BrowserTab) -> Text {
  [title] = tab.texts(css(".binoculars h2")) else panic("the binoculars should name one bird")
  title
}

// The button's tooltip says "Pause" too.
pub fn is_paused(tab: BrowserTab) -> Bool {
  pressed = tab.attribute(role(:button, "Pause"), "aria-pressed")
  expect pressed == "true" or pressed == "false"
  pressed == "true"
}

pub fn tension(tab: BrowserTab) -> Int {
  tab.value("Tension").to_int() else panic("it's no number")
}

pub fn expect_nothing_happened(tab: BrowserTab) {
  expect tension(tab) == 15 and tab.texts(css(".tally")) == ["12 perched, 0 flying"]
  expect tab.count(css(".entries .quiet")) == 1 and tab.texts(css(".score")) == ["0 of 5 feats"]
}
