test "a rested bird tolerates less and a spent one more, rounded down" {
  kinds: List<Warbler> = [:redstart, :parula, :hooded, :blue, :blackpoll]
  expect kinds.map(kind => kind.tolerance(:rested)) == [19, 25, 65, 76, 128]
  expect kinds.map(kind => kind.tolerance(:tired)) == [24, 32, 82, 95, 160]
  expect kinds.map(kind => kind.tolerance(:spent)) == [36, 48, 123, 142, 240]
}
