// The redstart is 72 mm wide, the parula 68 and the ovenbird 92.
fn roost_of(birds: [(Warbler, Spot)]) -> Roost {
  var roost = Roost()
  for (bird, spot) in birds { expect roost.land(bird, spot) }
  roost
}

test "a bird sits through exactly its tolerance, and no more" {
  var roost = roost_of([(:redstart, 100), (:ovenbird, 300)])
  expect not roost.shake(:redstart, 24, :tired)
  expect roost.shake(:redstart, 25, :tired)
  expect not roost.shake(:ovenbird, 25, :tired)
  expect roost.place(:redstart) == :flying and roost.place(:ovenbird) == :perched(300)
}

test "what a bird sits through depends on its condition" {
  (condition, most) = each<(Condition, Int)>((:spent, 36), (:rested, 19))
  var roost = roost_of([(:redstart, 100)])
  expect not roost.shake(:redstart, most, condition) and roost.shake(:redstart, most + 1, condition)
}

test "a bird that's already flying can't let go again" {
  var roost = Roost()
  expect not roost.shake(:redstart, 1000, :tired)
}

test "a gap that fits a small bird exactly is too narrow for a larger one" {
  // The gap runs from 136 to 204.
  var roost = roost_of([(:redstart, 100), (:ovenbird, 250)])
  expect not roost.land(:magnolia, 170)
  expect not roost.land(:parula, 169) and not roost.land(:parula, 171)
  expect roost.land(:parula, 170)
  expect roost.perched_count() == 3
}

test "nobody lands off an end, or lands twice" {
  var roost = Roost()
  expect not roost.land(:redstart, 35) and not roost.land(:redstart, 1105)
  expect roost.land(:redstart, 36) and not roost.land(:redstart, 500)
}

test "a shuffling bird stops at its neighbor" {
  var roost = roost_of([(:redstart, 100), (:ovenbird, 250)])
  for _ in 0..200 { roost.shuffle(:redstart, 600) }
  expect roost.place(:redstart) == :perched(168) and roost.place(:ovenbird) == :perched(250)
}
