// Examples of closing the plant on some days.
import demand { DayHasOrders, Demand, HeldUpOrder, OrderError, Plant, Shortage }
import ./helpers { deliveries, held, highest, hitch, lowest, tow_and_roof }

const rules = "{tow_and_roof} {hitch} family rack \{ roof => 1 RACK, 2 BOLT  else => nothing }"

fn four_cars() -> Plant {
  var plant = Plant.new(rules)
  plant.add_order("car-1", 1, ["tow"])
  plant.add_order("car-2", 2, ["tow", "roof"])
  plant.add_order("car-3", 2, [])
  plant.add_order("car-4", 4, ["tow"])
  plant
}

fn closed_on(days: [Int]) -> Plant {
  var plant = four_cars()
  for day in days { plant.close_day(day) }
  plant
}

fn car_4_waiting_until(ready_day: Int?) -> List<HeldUpOrder> {
  [held("car-4", 4, [("HITCH", 1)], ready_day)]
}

test "the closed days in a range are listed once each, earliest first" {
  expect four_cars().closed_days(lowest, highest).is_empty()

  var plant = closed_on([6, 3, 5, 3])
  plant.open_day(9)
  expect plant.closed_days(1, 9) == [3, 5, 6]
  expect plant.closed_days(5, 5) == [5]
  expect plant.closed_days(4, 4).is_empty() and plant.closed_days(9, 1).is_empty()

  plant.open_day(3)
  expect plant.closed_days(1, 9) == [5, 6]
  expect plant.total_demand().parts == Map.of_pairs([("BOLT", 14), ("HITCH", 3), ("RACK", 1)])
}

test "an order can't be added on a closed day or moved to it, until it's opened" {
  var plant = closed_on([3])
  expect plant.add_order("car-5", 3, ["roof"]) fails :closed_day(3)
  expect plant.move_order("car-1", 3) fails :closed_day(3)
  expect plant.day_of("car-5") is none and plant.day_of("car-1") == 1
  expect plant.demand_on(3) == Demand { parts: Map(), missing: Map() }
  expect plant.quantity_on(3, "BOLT") == 0

  plant.open_day(3)
  plant.add_order("car-5", 3, ["roof"])
  plant.move_order("car-1", 3)
  expect plant.demand_on(3).parts == Map.of_pairs([("BOLT", 6), ("HITCH", 1), ("RACK", 1)])
}

test "an order that's refused for its day has no rules evaluated" {
  var plant = Plant.new(rules)
  plant.close_day(3)
  expect plant.add_order("car-1", 3, ["tow"]) fails :closed_day(3)
  expect plant.families() == Plant.new(rules).families()
}

test "any other mistake is reported in place of the closed day" {
  var plant = closed_on([3])
  expect plant.add_order("car-1", 3, []) fails :duplicate_order("car-1")
  expect plant.add_order("car-5", 3, ["sport"]) fails :unknown_option("sport")
  expect plant.move_order("car-7", 3) fails :unknown_order("car-7")
}

test "a day can be closed once its last order has gone, even one that needs no parts" {
  var plant = four_cars()
  expect plant.close_day(2) fails DayHasOrders { day: 2 }
  plant.move_order("car-2", 1)
  expect plant.close_day(2) fails DayHasOrders { day: 2 }
  expect plant.closed_days(1, 9).is_empty()

  plant.remove_order("car-3")
  plant.close_day(2)
  expect plant.move_order("car-2", 2) fails :closed_day(2)
  expect plant.closed_days(1, 9) == [2]
}

test "a day that was busy can be closed once its last order has gone" {
  var plant = four_cars()
  for number in 0..200 { plant.add_order("extra-{number}", 3, ["tow"]) }
  for number in 0..200 {
    expect plant.close_day(3) fails DayHasOrders { day: 3 }
    plant.move_order("extra-{number}", 4)
  }

  plant.close_day(3)
}

test "a day stays closed whatever happens to rules and orders" {
  var plant = closed_on([3])
  plant.edit_rules("family hitch \{ tow => 1 HITCH-B  else => nothing }")
  plant.remove_family("rack")
  for number in 1..=4 { plant.remove_order("car-{number}") }
  expect plant.closed_days(lowest, highest) == [3]
  expect plant.add_order("car-1", 3, ["tow"]) fails :closed_day(3)
  plant.add_order("car-1", 4, ["tow"])
}

test "a delivery can come on a closed day, and a part can be short on one" {
  var plant = closed_on([3, 5])
  plant.set_supply("BOLT", deliveries([(1, 10), (3, 4)]))
  plant.set_supply("HITCH", deliveries([(0, 2), (7, 1)]))
  expect plant.shortages(1, 9) == [Shortage { part: "HITCH", first_day: 4, largest_shortfall: 1 }]
  expect plant.held_up_orders(1, 9) == car_4_waiting_until(7)
  expect plant.shortages(5, 5) == [Shortage { part: "HITCH", first_day: 5, largest_shortfall: 1 }]

  plant.clear_supply("BOLT")
  expect plant.closed_days(lowest, highest) == [3, 5]
}

test "an order whose parts come on a closed day is ready on the next open day" {
  var plant = closed_on([8, 6, 10, 7])
  plant.set_supply("HITCH", deliveries([(0, 2), (7, 1)]))
  expect plant.held_up_orders(4, 4) == car_4_waiting_until(9)

  plant.close_day(9)
  expect plant.held_up_orders(4, 4) == car_4_waiting_until(11)
  plant.open_day(8)
  expect plant.held_up_orders(4, 4) == car_4_waiting_until(8)

  plant.move_order("car-4", 8)
  expect plant.shortages(lowest, highest).is_empty()
}

test "an order is never ready if every day is closed once its parts have come" {
  var plant = closed_on([highest - 1])
  plant.set_supply("HITCH", deliveries([(0, 2), (highest - 1, 1)]))
  expect plant.held_up_orders(1, 9) == car_4_waiting_until(highest)

  plant.close_day(highest)
  expect plant.held_up_orders(1, 9) == car_4_waiting_until(none)
}

test "the most distant days can be closed" {
  var plant = closed_on([highest, lowest, -1])
  expect plant.closed_days(lowest, highest) == [lowest, -1, highest]
  for day in [lowest, -1, highest] {
    expect plant.move_order("car-1", day) fails OrderError.closed_day(day)
  }

  plant.move_order("car-1", 0)
}

test "each error's message names the day" {
  expect "{DayHasOrders { day: 2 }}" == "day 2 has orders, so it can't be closed"
  expect "{OrderError.closed_day(3)}" == "day 3 is closed"
}
