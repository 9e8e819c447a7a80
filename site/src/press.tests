// A control's corner, which only moves if the page is scrolled.
const corner = Vector { x: 20.0, y: 60.0 }

fn finger(way: Way, can_scroll: Bool = true) -> Press {
  Press.by_finger(Vector {}, corner, way, can_scroll: can_scroll)
}

// What a press means once it has been to each of these points.
fn after(take press: Press, path: [(F64, F64)]) -> Meaning {
  for (x, y) in path { press.move(Vector { x, y }) }
  press.meaning
}

test "a mouse drags from 8 mm up or down, however far it goes sideways" {
  mouse = Press.by_mouse(Vector {})
  expect after(mouse, [(300.0, 7.9), (-300.0, -7.9)]) == :tap
  expect after(mouse, [(0.0, each(8.0, -8.0)), (0.0, 0.0)]) == :drag
}

test "a finger is a tap within 10 pixels, to the nearest pixel" {
  expect after(finger(:up_and_down), [(0.0, 10.4), (-10.4, 0.0), (7.0, 7.0)]) == :tap
  expect after(finger(:up_and_down), [(0.0, 10.6)]) == :drag
}

test "a finger that could be scrolling is judged once, by the way that it first goes" {
  (down_then_across, across_then_down) = ([(7.0, 9.0), (90.0, 9.0)], [(9.0, 7.0), (9.0, 90.0)])
  expect after(finger(:up_and_down), down_then_across) == :drag
  expect after(finger(:up_and_down), across_then_down) == :nothing
  expect after(finger(:sideways), down_then_across) == :nothing
  expect after(finger(:sideways), across_then_down) == :drag
  expect after(finger(each(Way.all)), [(9.0, 9.0)]) == :nothing
}

test "where nothing scrolls, a finger that goes across is no tap, and may still drag" {
  press = finger(:up_and_down, can_scroll: false)
  expect after(press, [(90.0, 10.0), (0.0, 0.0)]) == :roaming
  expect after(press, [(90.0, 10.0), (90.0, 11.0)]) == :drag
}

test "a finger is no tap if the control has moved a pixel under it, but a mouse still is" {
  (scrolled, meaning) = each((0.9, Meaning.tap), (1.0, Meaning.nothing))
  var touch = finger(:sideways), mouse = Press.by_mouse(Vector {})
  touch.lift(corner + Vector { y: scrolled })
  mouse.lift(corner + Vector { y: scrolled })
  expect touch.meaning == meaning and mouse.meaning == :tap
}

test "a pinch spoils a finger's tap, but not a drag or a mouse's tap" {
  var touch = finger(:sideways), drag = finger(:sideways), mouse = Press.by_mouse(Vector {})
  drag.move(Vector { x: 11.0 })
  touch.join_pinch()
  drag.join_pinch()
  mouse.join_pinch()
  expect after(touch, [(90.0, 0.0)]) == :nothing and drag.meaning == :drag and mouse.meaning == :tap
}
