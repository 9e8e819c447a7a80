// Several fingers at once, on the picture, the slider or anywhere else.
import test_tabs { BrowserTab, css, wait }
import ./helpers/gestures {
  Site, on_screen, on_slider, other_bird, point_on, slide_to, swipe, tap, touch_at,
}
import ./helpers/readings { expect_nothing_happened, hook_y, is_paused, sag, tension, watched }
import ./helpers/tabs { open_calm, open_phone }
import ./motion { Vector }

with test_tabs

// Moves two fingers straight apart, over 0.4 seconds.
fn spread(tab: BrowserTab, first: Vector, second: Vector, distance: F64) {
  step = (second - first) * (distance / 4.0 / (second - first).length())
  for i in 1..=4 {
    slide_to(tab, first - step * F64(i))
    slide_to(tab, second + step * F64(i), finger: 2)
    wait(100ms)
    expect tab.count(css(".boathook")) == 0
  }
}

test "two fingers leave the line and the binoculars alone, spread or not, and the next tap counts" {
  set_time_limit(120s)
  tab = open_phone()
  wait(90s)
  for is_spread in [true, false] {
    (title, (warbler, body)) = (watched(tab), other_bird(tab))
    touch_at(tab, body)
    touch_at(tab, body + Vector { y: 60.0 }, finger: 2)
    if is_spread { spread(tab, body, body + Vector { y: 60.0 }, 80.0) }
    tab.finger_up()
    tab.finger_up(finger: 2)
    wait(100ms)
    expect tab.count(css(".boathook")) == 0
    wait(5s)
    expect_nothing_happened(tab)
    expect watched(tab) == title

    tap(tab, body)
    expect watched(tab) == warbler.title
  }
}

test "two fingers do nothing wherever they land, and nor does the one that's left" {
  set_time_limit(120s)
  tab = open_phone()
  tab.click("Pause")
  (title, first) = (watched(tab), each(Site.bird, :sky, :slider, :title))
  for second in Site.all {
    for lifted_first in [1, 2] {
      points = [point_on(tab, first, 1), point_on(tab, second, 2)]
      touch_at(tab, points[0])
      touch_at(tab, points[1], finger: 2)
      tab.finger_up(finger: lifted_first)

      // The first finger goes the way that would drag, and the second is lifted as a tap would be.
      if lifted_first == 2 and first != :title {
        slide_to(
          tab,
          points[0] + if first == :slider { Vector { x: 40.0 } } else { Vector { y: 40.0 } },
        )
      }

      tab.finger_up(finger: 3 - lifted_first)
      expect is_paused(tab) and watched(tab) == title and tension(tab) == 15
    }
  }
}

test "a finger that's put down again in mid-pinch does nothing either" {
  tab = open_phone()
  tab.click("Pause")
  touch_at(tab, point_on(tab, :sky, 1))
  touch_at(tab, point_on(tab, :sky, 2), finger: 2)
  tab.finger_up()
  swipe(tab, point_on(tab, :sky, 1), Vector { y: 40.0 })
  tab.finger_up(finger: 2)
  expect is_paused(tab)
}

test "a second finger counts even below the end of the page" {
  tab = open_phone(width: 1024, height: 2000)
  tab.click("Pause")
  page = tab.bounding_box(css("main"))
  expect page.y + page.height < 1900.0
  touch_at(tab, point_on(tab, :sky, 2))
  tab.finger_down(css("html"), 500.0, 1950.0, finger: 2)
  tab.finger_up(finger: 2)
  tab.finger_up()
  expect is_paused(tab)
}

test "a finger that brushes the slider while another is scrolling the page leaves it alone" {
  tab = open_phone()
  tab.click("Pause")
  touch_at(tab, Vector { x: 5.0, y: 560.0 })
  slide_to(tab, Vector { x: 5.0, y: 500.0 })
  touch_at(tab, on_slider(tab, 70), finger: 2)
  slide_to(tab, on_slider(tab, 70) + Vector { y: -40.0 }, finger: 2)
  tab.finger_up(finger: 2)
  tab.finger_up()
  expect tension(tab) == 15 and is_paused(tab)
}

test "a second finger doesn't take the line from the first, and a canceled touch lets it down" {
  tab = open_calm()
  rest = sag(tab)
  tab.finger_down(css("#scene"), 600.0, 400.0)
  tab.finger_move(css("#scene"), 600.0, 420.0)
  wait(2s)
  held = sag(tab)
  expect held > rest + 8.0

  tab.finger_down(css("#scene"), 500.0, 200.0, finger: 2)
  tab.finger_move(css("#scene"), 500.0, 100.0, finger: 2)
  tab.finger_up(finger: 2)
  wait(1s)
  expect sag(tab).is_near(held, 2.0)

  tab.cancel_touch()
  wait(4s)
  expect sag(tab).is_near(rest, 3.0)
}

// The picture is 832 pixels wide, so 10 of them are 16.8 mm.
test "two more fingers that come and go leave a drag as it is" {
  tab = open_phone()
  start = on_screen(tab, Vector { x: 700.0, y: 262.0 + sag(tab) })
  touch_at(tab, start)
  for step in 1..=10 {
    slide_to(tab, start + Vector { y: 3.0 * F64(step) })
    wait(100ms)
  }

  wait(2s)
  held = hook_y(tab)
  for finger in [2, 3] { touch_at(tab, point_on(tab, :sky, finger), finger: finger) }
  slide_to(tab, start + Vector { y: 40.0 })
  wait(1s)
  expect hook_y(tab).is_near(held + 16.8, 1.0)
  for finger in [2, 3] { tab.finger_up(finger: finger) }
  wait(1s)
  expect hook_y(tab).is_near(held + 16.8, 1.0)
}

test "one hand can work the slider while the other holds the line, whichever begins" {
  tab = open_phone()
  (sky, knob) = (point_on(tab, :sky, 2), on_slider(tab, 15))
  hands: List<(Vector, Vector)> = [(sky, sky + Vector { y: 20.0 }), (knob, on_slider(tab, 40))]
  for i, (from, to) in each(hands, hands.reversed()) {
    touch_at(tab, from, finger: i + 1)
    slide_to(tab, to, finger: i + 1)
  }

  wait(500ms)
  expect tension(tab) == 40 and tab.count(css(".boathook")) == 1
}
