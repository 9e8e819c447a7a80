import math { tau }

const reach = 18.0

// Swings the feet up and down twice a second, for three seconds.
fn swung(size: F64) -> Posture {
  var posture = Posture(Vector {})
  for i in 0..3 * 240 {
    y = size * (2.0 * tau * F64(i) * tick).sin()
    posture.ride(Vector { y }, -(2.0 * tau).powi(2) * y, reach)
  }

  posture
}

test "within its reach, a bird bobs and cocks its tail, and its head stays put" {
  var posture = Posture(Vector {})
  for _ in 0..240 { posture.ride(Vector { y: 10.0 }, 0.0, reach) }
  expect posture.anchor == Vector {} and posture.is_steady()
  expect posture.bob().y.is_near(4.5, 0.001) and posture.tail.is_near(17.0, 0.1)
}

test "out of reach, the head follows the feet and then holds still again" {
  var posture = Posture(Vector {})
  posture.ride(Vector { y: 19.0 }, 0.0, reach)
  expect not posture.is_steady()
  for _ in 0..120 { posture.ride(Vector { y: 19.0 }, 0.0, reach) }
  expect posture.is_steady() and posture.anchor.y.is_near(19.0, 1.0)
}

// A swing of 17 mm twice a second has a mean acceleration of 1,709, and one of 30 mm has 3,016.
test "a swing within reach is mostly soaked up, and a wider one is felt in full" {
  expect 38 <= swung(17.0).shaking() <= 42
  expect 225 <= swung(30.0).shaking() <= 245
}

test "shaking fades once the line is still" {
  var posture = swung(30.0)
  for _ in 0..6 * 240 { posture.ride(Vector {}, 0.0, reach) }
  expect posture.shaking() == 0
}

test "however the feet jump about, the bird is never stretched past its reach" (
  moves: List<(i8, i8)>,
) {
  var posture = Posture(Vector {})
  for (x, y) in moves {
    posture.ride(Vector { x: F64(x), y: F64(y) }, 0.0, reach)
    expect (posture.anchor - posture.feet).length() <= reach
  }
}
