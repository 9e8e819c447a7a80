// One finger on the picture. Two are in pinch.tests, and one on the slider is in slider.tests.
import random
import test_tabs { BrowserTab, css, wait }
import ./helpers/gestures {
  Site, bent_swipe, on_screen, other_bird, point_on, slide_to, swipe, tap, touch_at,
}
import ./helpers/readings { highest_swing, hook_x, is_paused, sag, tension, watched }
import ./helpers/tabs { open_phone }
import ./motion { Vector }

with test_tabs

test "a tap that slips picks the bird, and leaves a lifted line up" {
  set_time_limit(120s)
  (width, height) = each((390, 664), (844, 340))
  tab = open_phone(width: width, height: height)
  tab.click("Lift")
  wait(3s)
  for slip in [5.0, 9.0, -9.0] {
    (warbler, body) = other_bird(tab)
    swipe(tab, body, Vector { y: slip })
    wait(3s)
    expect watched(tab) == warbler.title and tab.is_visible("Lower")
    expect tab.count(css(".takeoff")) == 0
  }
}

test "one finger pulls the line down, and it springs back past its rest when the finger's lifted" {
  set_time_limit(120s)
  tab = open_phone()
  rest = sag(tab)
  start = on_screen(tab, Vector { x: 700.0, y: 380.0 })
  touch_at(tab, start)
  for step in 1..=10 {
    slide_to(tab, start + Vector { y: 6.0 * F64(step) })
    wait(100ms)
  }

  // The picture is 832 pixels wide, so 60 of them are 101 mm.
  expect tab.count(css(".boathook")) == 1 and sag(tab) > rest + 80.0
  wait(500ms)
  expect sag(tab).is_near(rest + 101.0, 3.0)
  tab.finger_up()
  expect highest_swing(tab) < rest - 35.0
}

// Anything that's done to the line ends a pause.
test "on any size of screen, a finger that wanders within 10 pixels is a tap, and one at 11 drags" {
  set_time_limit(120s)
  (width, height) = each((320, 260), (390, 664), (844, 340), (1920, 1080))
  tab = open_phone(width: width, height: height)
  tab.click("Pause")
  tab.scroll_by("Pause", 0.0, -500.0)
  (warbler, body) = other_bird(tab)
  touch_at(tab, body)
  for degrees in 0..360 by 45 {
    slide_to(tab, body + Vector { y: 10.0 }.rotated(F64(degrees)))
  }

  tab.finger_up()
  expect watched(tab) == warbler.title and is_paused(tab)

  swipe(tab, other_bird(tab).1, Vector { y: 11.0 })
  expect watched(tab) == warbler.title and not is_paused(tab)
}

test "a finger that slips away from the birds is a soft pluck" {
  tab = open_phone()
  rest = sag(tab)
  swipe(tab, on_screen(tab, Vector { x: 700.0, y: 420.0 }), Vector { y: -9.0 })
  expect rest - 30.0 < highest_swing(tab) < rest - 10.0
}

// Here 12 pixels are 26.1 mm, and 13.7 of those are taken up at 12 mm a second.
test "on a small screen a finger's first tug is no harder than a mouse's, and the line catches up" {
  tab = open_phone(width: 844, height: 340)
  (rest, start) = (sag(tab), on_screen(tab, Vector { x: 700.0, y: 420.0 }))
  touch_at(tab, start)
  slide_to(tab, start + Vector { y: 12.0 })
  wait(400ms)
  expect rest + 10.0 < sag(tab) < rest + 18.0
  wait(2s)
  expect sag(tab).is_near(rest + 26.1, 0.5)
}

fn scene_left(tab: BrowserTab) -> F64 { tab.bounding_box(css("#scene")).x }

test "a swipe that slants scrolls the picture, and keeps a pause and a lifted line" {
  set_time_limit(120s)
  tab = open_phone()
  tab.click("Lift")
  wait(3s)
  tab.click("Pause")
  for degrees in [20.0, 35.0, -35.0] {
    left = scene_left(tab)
    swipe(tab, Vector { x: 300.0, y: 250.0 }, Vector { x: -150.0 }.rotated(-degrees))
    expect scene_left(tab) < left - 80.0 and is_paused(tab) and tab.is_visible("Lower")
    swipe(tab, Vector { x: 100.0, y: 250.0 }, Vector { x: 150.0 })
  }
}

test "swipes that slant don't make a gale the birdwatcher's doing" {
  set_time_limit(120s)
  tab = open_phone()
  tab.type("Tension", "100")
  wait(8s)
  feats = tab.texts(css(".done"))
  tab.click("Gale")
  for i in 0..6 {
    way = if i % 2 == 0 { -1.0 } else { 1.0 }
    travel = Vector { x: 150.0 * way }.rotated(20.0 * way)
    swipe(tab, Vector { x: 195.0 - 70.0 * way, y: 250.0 }, travel)
    wait(100ms)
    expect tab.count(css(".boathook")) == 0
    wait(2900ms)
  }

  expect tab.count(css(".takeoff")) > 0 and tab.texts(css(".done")) == feats
}

// A drawn test would open Chromium hundreds of times, so this draws its own strokes.
test "a finger on the picture scrolls it or handles the line, and never both" {
  set_time_limit(120s)
  tab = open_phone()
  var rng = random.new(each(0..2)), scrolls = 0
  for _ in 0..12 {
    if not is_paused(tab) { tab.click("Pause") }
    (left, title) = (scene_left(tab), watched(tab))
    bent_swipe(
      tab,
      Vector { x: 100.0 + 190.0 * rng.float(), y: 200.0 + 100.0 * rng.float() },
      edit rng,
    )
    if scene_left(tab) != left {
      expect is_paused(tab) and watched(tab) == title
      scrolls += 1
    }
  }

  expect scrolls > 0
}

test "a straight swipe takes the line just if it's more up or down than sideways" {
  set_time_limit(120s)
  tab = open_phone()
  quarter = each(0, 90, 180, 270)
  for angle in [5, 25, 43, 47, 65, 85] {
    if not is_paused(tab) { tab.click("Pause") }
    left = scene_left(tab)
    travel = Vector { y: -48.0 }.rotated(F64(quarter + angle))
    swipe(tab, Vector { x: 195.0, y: 250.0 }, travel)
    is_sideways = travel.x.abs() > travel.y.abs()
    expect is_paused(tab) == is_sideways and (scene_left(tab) != left) == is_sideways
  }
}

// The browser makes up its own mind at 15 pixels.
test "a finger that turns just after it's judged goes on as it began" {
  tab = open_phone()
  tab.click("Pause")
  (start, left) = (on_screen(tab, Vector { x: 700.0, y: 420.0 }), scene_left(tab))
  touch_at(tab, start)
  slide_to(tab, start + Vector { x: 11.0 })
  slide_to(tab, start + Vector { x: 11.0, y: 50.0 })
  tab.finger_up()
  expect is_paused(tab)

  touch_at(tab, start)
  slide_to(tab, start + Vector { y: 11.0 })
  slide_to(tab, start + Vector { x: -107.0, y: 11.0 })
  wait(1s)
  expect scene_left(tab) == left
  expect hook_x(tab).is_near(520.0, 1.0)
}

test "where there's nothing to scroll, a finger that slants still drags, and a level one is no tap" {
  tab = open_phone(width: 844, height: 340)
  tab.click("Pause")
  start = on_screen(tab, Vector { x: 700.0, y: 420.0 })
  swipe(tab, start, Vector { x: 150.0 })
  expect is_paused(tab)
  touch_at(tab, start)
  slide_to(tab, start + Vector { x: 150.0 }.rotated(20.0))
  wait(500ms)
  expect tab.count(css(".boathook")) == 1
}

// A test's finger can't fling, so the wheel stands in for the last of the glide.
test "a finger that stops a gliding scroll is no tap, wherever it lands" {
  set_time_limit(120s)
  tab = open_phone()
  tab.click("Pause")
  title = watched(tab)
  for (site, x, y) in [
    (Site.sky, 6.0, 0.0),
    (:sky, 0.0, 6.0),
    (:bird, -6.0, 0.0),
    (:slider, 0.0, 6.0),
  ] {
    before = tab.bounding_box(css("#scene"))
    touch_at(tab, point_on(tab, site, 2))
    tab.scroll_by(css("#stage"), x, y)
    tab.finger_up()
    expect tab.bounding_box(css("#scene")) != before
    expect is_paused(tab) and watched(tab) == title and tension(tab) == 15
  }

  // Once it has stopped, a tap is a tap.
  tap(tab, point_on(tab, each(Site.sky, :slider), 2))
  expect not is_paused(tab)
}

test "a finger that rests on the picture does nothing if it's canceled, and is a tap if it's lifted" {
  tab = open_phone()
  tab.click("Pause")
  point = on_screen(tab, Vector { x: 820.0, y: 480.0 })
  touch_at(tab, point)
  wait(2s)
  tab.cancel_touch()
  wait(200ms)
  expect is_paused(tab) and tab.count(css(".boathook")) == 0

  rest = sag(tab)
  touch_at(tab, point)
  wait(2s)
  tab.finger_up()
  wait(200ms)
  expect not is_paused(tab) and hook_x(tab).is_near(820.0, 1.0)
  expect highest_swing(tab) < rest - 10.0
}

test "a finger that slants takes the line only in a window that's 832 pixels wide or more" {
  set_time_limit(120s)
  (width, height, is_drag) = each((831, 900, false), (667, 340, false), (832, 900, true))
  tab = open_phone(width: width, height: height)
  tab.click("Pause")
  tab.scroll_by("Pause", 0.0, -500.0)
  (rest, start) = (sag(tab), on_screen(tab, Vector { x: 850.0, y: 420.0 }))
  touch_at(tab, start)
  slide_to(tab, start + Vector { x: -141.0, y: 51.0 })
  wait(1s)
  expect is_paused(tab) == not is_drag and tab.count(css(".boathook")) == Int(is_drag)
  expect if is_drag { sag(tab) > rest + 40.0 } else { sag(tab) == rest }
}
