// A mouse on the picture. Picking a bird with it is in binoculars.tests.
import test_tabs { BrowserTab, css, wait }
import ./helpers/gestures { click_in_scene, point_in_scene, press_in_scene }
import ./helpers/readings { highest_swing, hook_x, hook_y, is_paused, sag }
import ./helpers/tabs { open_calm }

with test_tabs

// Presses in the middle of the picture, and moves down slowly enough to disturb nobody.
fn pull_down(tab: BrowserTab, distance: Int) {
  press_in_scene(tab, 700.0, 380.0)
  for step in 1..=distance / 10 {
    point_in_scene(tab, 700.0, 380.0 + F64(10 * step))
    wait(100ms)
  }

  wait(1s)
}

test "the line follows a drag, and springs back past its rest when it's let go" {
  tab = open_calm()
  rest = sag(tab)
  pull_down(tab, 80)
  expect sag(tab).is_near(rest + 80.0, 2.0)
  tab.pointer_up()
  expect highest_swing(tab) < rest - 35.0
}

test "a tap plucks the line softly" {
  tab = open_calm()
  rest = sag(tab)
  click_in_scene(tab, 700.0, 420.0)
  expect rest - 30.0 < highest_swing(tab) < rest - 10.0
}

test "a mouse still drags from 8 mm of the picture, however few pixels that is" {
  tab = open_calm()
  tab.resize(390, 664)
  tab.click("Pause")
  press_in_scene(tab, 300.0, 420.0)
  point_in_scene(tab, 340.0, 429.0)
  expect not is_paused(tab)
}

test "a drag that's interrupted puts the line back without plucking it" {
  tab = open_calm()
  rest = sag(tab)
  pull_down(tab, 80)
  tab.hide()
  tab.show()
  point_in_scene(tab, 700.0, 500.0)
  tab.pointer_up()
  expect highest_swing(tab) > rest - 15.0
  expect sag(tab).is_near(rest, 8.0)
}

test "the boathook takes the line where it's tapped or dragged, and slides along with the drag" {
  tab = open_calm()
  click_in_scene(tab, 1000.0, 420.0)
  wait(200ms)
  expect hook_x(tab).is_near(1000.0, 1.0)

  press_in_scene(tab, 400.0, 420.0)
  point_in_scene(tab, 400.0, 440.0)
  wait(500ms)
  expect hook_x(tab).is_near(400.0, 1.0)
  point_in_scene(tab, 520.0, 440.0)
  wait(500ms)
  expect hook_x(tab).is_near(520.0, 1.0)
}

test "a tap on a lifted line is a soft pluck too" {
  tab = open_calm()
  tab.click("Lift")
  wait(3s)
  click_in_scene(tab, 300.0, 420.0)
  wait(4s)
  expect tab.texts(css(".tally")) == ["12 perched, 0 flying"] and tab.is_visible("Lift")
}

test "a key that's pressed during a drag doesn't jerk the line away from the pointer" {
  tab = open_calm()
  rest = sag(tab)
  pull_down(tab, 80)
  tab.press("1")
  point_in_scene(tab, 700.0, 461.0)
  wait(1s)
  expect sag(tab).is_near(rest + 81.0, 2.0)
}

test "a menu that opens during a drag puts the line back" {
  tab = open_calm()
  rest = sag(tab)
  pull_down(tab, 80)
  tab.fire_event(css("#scene"), "contextmenu")
  point_in_scene(tab, 700.0, 500.0)
  expect highest_swing(tab) > rest - 15.0
  expect sag(tab).is_near(rest, 8.0)
}

fn start_drag(tab: BrowserTab, x: F64, distance: F64) {
  press_in_scene(tab, x, 420.0)
  point_in_scene(tab, x, 420.0 + distance)
}

test "a drag takes a lifted line where it's held, moves it as far as the pointer, and plucks it" {
  set_time_limit(120s)
  tab = open_calm()
  rest = sag(tab)
  tab.click("Lift")
  wait(5s)
  lifted = hook_y(tab)

  // The second of these is past the line's left end.
  x = each(400.0, 40.0)
  start_drag(tab, x, 9.0)
  wait(3s)
  expect hook_x(tab).is_near(700.0, 1.0) and hook_y(tab).is_near(lifted + 9.0, 0.5)
  expect tab.texts(css(".tally")) == ["12 perched, 0 flying"]
  expect tab.count(css(".takeoff")) == 0

  point_in_scene(tab, x + 60.0, 429.0)
  wait(500ms)
  expect hook_x(tab).is_near(760.0, 1.0)

  tab.pointer_up()
  var lowest = sag(tab)
  for _ in 0..20 {
    wait(100ms)
    lowest = max(lowest, sag(tab))
  }

  expect lowest > rest + 35.0 and tab.count(css(".boathook")) == 0
}

test "a mouse slides the hook slowly along a lifted line, which stays up and loses nobody" {
  set_time_limit(120s)
  tab = open_calm()
  tab.resize(1440, 900)
  tab.click("Lift")
  wait(5s)
  start_drag(tab, 700.0, -10.0)
  wait(2s)
  for step in 1..=100 {
    point_in_scene(tab, 700.0 + 3.0 * F64(step), 410.0)
    wait(100ms)
  }

  wait(1s)
  expect hook_x(tab).is_near(1000.0, 1.0) and hook_y(tab) < 262.0
  expect tab.count(css(".takeoff")) == 0
}

test "a drag catches a line that's hanging free under the pointer" {
  tab = open_calm()
  start_drag(tab, 400.0, 9.0)
  wait(1s)
  expect hook_x(tab).is_near(400.0, 1.0)
}

test "Lift takes a line that's being lowered where it's held" {
  tab = open_calm()
  start_drag(tab, 400.0, -10.0)
  for step in 2..=10 {
    point_in_scene(tab, 400.0, 420.0 - F64(10 * step))
    wait(100ms)
  }

  tab.fire_event(css("#scene"), "contextmenu")
  tab.pointer_up()
  wait(500ms)
  held = hook_y(tab)
  tab.click("Lift")
  wait(2s)
  expect hook_x(tab).is_near(400.0, 1.0) and hook_y(tab) < held - 15.0
  expect tab.count(css(".takeoff")) == 0
}

// The picture is 1440 pixels wide, so the press is at 389 mm, and the nearest knot is at 400.
test "a mouse that only moves sideways is a tap, and plucks the line below where it was pressed" {
  tab = open_calm()
  tab.resize(1440, 900)
  tab.click("Pause")
  rest = sag(tab)
  tab.point_at(css("#stage"), 400.0, 480.0)
  tab.pointer_down()
  tab.point_at(css("#stage"), 700.0, 485.0)
  wait(200ms)
  expect is_paused(tab) and tab.count(css(".boathook")) == 0
  tab.pointer_up()
  wait(200ms)
  expect not is_paused(tab) and hook_x(tab).is_near(400.0, 1.0)
  expect highest_swing(tab) < rest - 5.0
}

test "a key plucks a line that's coming down where a slide has left the hook, and loses nobody" {
  set_time_limit(120s)
  tab = open_calm()
  tab.resize(1440, 900)
  rest = sag(tab)
  tab.click("Lift")
  wait(5s)
  distance = -10.0 * 1400.0 / 1440.0
  start_drag(tab, 700.0, distance)
  wait(2s)
  for step in 1..=35 {
    point_in_scene(tab, 700.0 + 3.0 * F64(step), 420.0 + distance)
    wait(100ms)
  }

  wait(2s)
  tab.fire_event(css("#scene"), "contextmenu")
  wait(200ms)
  tab.press("1")

  // A line that was only put back would come no lower than its rest.
  var lowest = sag(tab)
  for _ in 0..50 {
    wait(100ms)
    lowest = max(lowest, sag(tab))
    if tab.count(css(".boathook")) == 1 { expect hook_x(tab).is_near(805.0, 1.0) }
  }

  expect lowest > rest + 15.0
  expect tab.count(css(".boathook")) == 0 and tab.count(css(".takeoff")) == 0
}
