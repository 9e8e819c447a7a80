import random
import test_tabs { BrowserTab, css, wait }
import ./helpers/gestures { bent_swipe, on_slider, slide_to, swipe, tap, touch_at }
import ./helpers/readings { expect_nothing_happened, is_paused, tension }
import ./helpers/tabs { open_calm, open_phone }
import ./motion { Vector }

with test_tabs

fn page_top(tab: BrowserTab) -> F64 { tab.bounding_box(css("main")).y }

test "a scroll that starts on the slider's track or its knob only scrolls, and keeps a pause" {
  set_time_limit(120s)
  tab = open_phone()
  wait(90s)
  for should_pause in [false, true] {
    if should_pause { tab.click("Pause") }
    for start in [97, 50, 15] {
      top = page_top(tab)
      swipe(tab, on_slider(tab, start), Vector { y: -144.0 })
      expect page_top(tab) < top - 100.0
      wait(5s)
      expect_nothing_happened(tab)
      expect is_paused(tab) == should_pause
      swipe(tab, Vector { x: 5.0, y: 400.0 }, Vector { y: 200.0 })
    }
  }
}

test "a tap on the slider's track sets the tension, which then follows a sideways slide" {
  tab = open_phone()
  tab.click("Pause")
  touch_at(tab, on_slider(tab, 100))
  expect tension(tab) == 15 and is_paused(tab)
  tab.finger_up()
  expect tension(tab) > 90 and not is_paused(tab)

  touch_at(tab, on_slider(tab, 100))
  slide_to(tab, on_slider(tab, 50))
  expect 48 <= tension(tab) <= 52
  slide_to(tab, on_slider(tab, -10))
  expect tension(tab) == 0
  tab.finger_up()
  expect tension(tab) == 0
}

test "a mouse sets the tension as it's pressed on the slider, and as it's dragged in any direction" {
  tab = open_calm()
  middle = tab.bounding_box("Tension").width / 2.0
  tab.point_at("Tension", middle, 8.0)
  tab.pointer_down()
  expect tension(tab) == 50
  tab.point_at("Tension", middle + 32.0, -100.0)
  expect tension(tab) == 75
  tab.pointer_up()
}

// A drawn test would open Chromium hundreds of times, so this draws its own strokes.
test "a finger on the slider scrolls the page or handles the line, and never both" {
  set_time_limit(120s)
  tab = open_phone()
  var rng = random.new(each(0..2)), scrolls = 0
  for _ in 0..12 {
    if not is_paused(tab) { tab.click("Pause") }
    (top, before) = (page_top(tab), tension(tab))
    bent_swipe(tab, on_slider(tab, rng.below(101)), edit rng)
    if page_top(tab) != top {
      expect tension(tab) == before and is_paused(tab)
      scrolls += 1
    }
  }

  expect scrolls > 0
}

// Straight up is 0 degrees.
test "a straight swipe sets the tension just if it's more sideways than up or down" {
  set_time_limit(120s)
  tab = open_phone()
  quarter = each(0, 90, 180, 270)
  for angle in [5, 15, 25, 35, 55, 65, 75, 85] {
    tab.type("Tension", "0")
    tab.click("Pause")
    travel = Vector { y: -48.0 }.rotated(F64(quarter + angle))
    swipe(tab, on_slider(tab, 50), travel)
    if travel.x.abs() > travel.y.abs() {
      expect F64(tension(tab)).is_near(50.0 + travel.x / 1.28, 1.5) and not is_paused(tab)
    } else {
      expect tension(tab) == 0 and is_paused(tab)
      tab.click("Pause")
    }
  }
}

test "a touch on the track that's canceled sets nothing, and one that slips 9 pixels is a tap" {
  tab = open_phone()
  tab.click("Pause")
  touch_at(tab, on_slider(tab, 100))
  tab.cancel_touch()
  expect tension(tab) == 15 and is_paused(tab)
  swipe(tab, on_slider(tab, 100), Vector { y: -9.0 })
  expect tension(tab) == 100 and not is_paused(tab)
}

test "after a scroll from the track, an arrow key goes on from the old tension, and a tap sets it" {
  tab = open_phone()
  swipe(tab, on_slider(tab, 97), Vector { y: -144.0 })
  tab.press_in("Tension", "right")
  expect tension(tab) == 16
  tap(tab, on_slider(tab, 97))
  expect tension(tab) == 97
}
