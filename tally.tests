test "a day is forgotten when its last car leaves" {
  var tally = Tally.new(3)
  tally.add_car(0, [0, 2])
  tally.add_car(0, [1, 2])
  for day in 0..100 { tally.move_car(day, day + 1, [0, 2]) }
  expect tally.days.keys().sorted() == [0, 100]
  tally.remove_car(0, [1, 2])
  expect tally.days.keys() == [100]
  expect tally.counts_between(0, 100) == [1, 0, 1]
}
