// There are few days, so that deliveries often share one.
type SmallDay = Int where -3 <= it <= 3

test "a total counts each delivery up to and including its day" (given: List<(SmallDay, u32)>) {
  deliveries = given.map(((day, quantity)) => Delivery { day, quantity })
  supply = Supply.of(deliveries) else panic("every quantity is in range")
  for day in -4..=4 {
    expect supply.total_by(day)
      == deliveries.filter(delivery => delivery.day <= day).sum(delivery => delivery.quantity)
  }
}

test "one quantity that's out of range refuses the whole list" {
  quantity = each(-1, 4_294_967_296, Int.min_value(), Int.max_value())
  expect Supply.of([Delivery { day: 1, quantity: 5 }, Delivery { day: 2, quantity }]) is none
}
