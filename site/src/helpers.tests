// What the page tests use to read the drawing back.
import test_tabs { BrowserTab, css, open_blank_tab, open_tab, wait }
import ./motion { Vector }

// Opens the page in a flat calm, where nothing moves unless the test moves it.
pub fn open_calm() -> BrowserTab {
  tab = open_tab("/")
  tab.click("Calm")
  tab.set_frame_rate(10)
  tab
}

pub fn numbers_in(tab: BrowserTab, selector: Str, attribute: Str) -> List<F64> {
  text = tab.attribute(css(selector), attribute) else panic("{selector} has no {attribute}")
  text.replace("(", " ").replace(")", " ").words().list().filter_map(word => word.to_float())
}

// The line's ends are 262 down the picture, and its middle is the 20th of its 39 points.
pub fn sag(tab: BrowserTab) -> F64 { numbers_in(tab, "#scene .line", "d")[39] - 262.0 }

// Where a part of a bird is drawn, such as its "head" or its "body".
pub fn part_of(tab: BrowserTab, kind: Str, part: Str) -> Vector {
  numbers = numbers_in(tab, "#scene .kind-{kind} .{part}", "transform")
  Vector { x: numbers[0], y: numbers[1] }
}

pub fn point_in_scene(tab: BrowserTab, x: F64, y: F64) { tab.point_at(css("#scene"), x, y) }

// Waits until every bird has 100, which takes until 2:10, and turns the binoculars on the Redstart.
pub fn open_rested() -> BrowserTab {
  tab = open_calm()
  tab.click("American Redstart")
  wait(130s)
  tab
}
