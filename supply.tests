// There are few days, so that deliveries often share one.
type SmallDay = Int where -3 <= it <= 3

test "a total counts each delivery up to and including its day" (given: List<(SmallDay, u32)>) {
  deliveries = given.map(((day, quantity)) => Delivery { day, quantity })
  supply = Supply.of(deliveries) else panic("every quantity is in range")
  for day in -4..=4 {
    expect supply.total_by(day)
      == deliveries.filter(delivery => delivery.day <= day).sum(delivery => delivery.quantity)
  }
}

test "a quantity is covered on the first day whose total reaches it" (given: List<(SmallDay, u8)>) {
  deliveries = given.map(((day, quantity)) => Delivery { day, quantity: quantity % 4 })
  supply = Supply.of(deliveries) else panic("every quantity is in range")
  days = List.filled_by(7, at => at - 3)
  for quantity in 1..=supply.total_by(3) + 1 {
    expect supply.day_covering(quantity)
      == days.first_where(day => supply.total_by(day) >= quantity)
  }
}

test "one quantity that's out of range refuses the whole list" {
  quantity = each(-1, 4_294_967_296, Int.min_value(), Int.max_value())
  expect Supply.of([Delivery { day: 1, quantity: 5 }, Delivery { day: 2, quantity }]) is none
}
