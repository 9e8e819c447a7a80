// The greatest roll in half a minute, and the most that an end of the line moves in one tick.
fn extremes(sea: Sea) -> (F64, F64) {
  var ship = Ship(sea), most_roll = 0.0, most_move = 0.0
  for _ in 0..30 * 240 {
    before = ship.carry(left_eye)
    ship.step()
    most_roll = max(most_roll, ship.roll().abs())
    most_move = max(most_move, (ship.carry(left_eye) - before).length())
  }

  (most_roll, most_move)
}

test "the deck is still in a calm, and rolls more as the sea gets up" {
  expect extremes(:calm) == (0.0, 0.0)
  expect 1.0 < extremes(:swell).0 <= 1.3
  expect 3.0 < extremes(:gale).0 <= 3.9
}

test "even a gale moves the line's ends smoothly" { expect extremes(:gale).1 < 1.0 }
