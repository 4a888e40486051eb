test "a day is forgotten when its last car leaves" {
  var choices = Choices.new(), calendar = Calendar.new()
  field = choices.take_field(4)
  for choice in 0..2 {
    var record = choices.blank_record()
    record.set(field.place, u32(choice))
    car = calendar.add_number()
    choices.store(car, record)
    calendar.enter(car, 0, choices)
  }

  for day in 0..100 {
    calendar.leave(0, choices)
    calendar.enter(0, day + 1, choices)
  }

  expect calendar.numbers.keys().sorted() == [0, 100]
  calendar.leave(1, choices)
  expect calendar.numbers.keys() == [100] and calendar.days.size == 3
  counts = calendar.counts_between(0, 100, choices)
  expect List.filled_by(4, choice => counts[field.slot(u32(choice))]) == [1, 0, 0, 0]
}
