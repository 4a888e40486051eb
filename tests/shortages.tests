// Examples of which orders need a part, what runs short and who waits.
import demand { Need, Plant }

const lowest = Int.min_value()
const highest = Int.max_value()

const hitch = "family hitch \{ tow => 1 HITCH, 4 BOLT  else => nothing }"
const rack = "family rack \{ roof => 1 RACK, 2 BOLT  not tow => nothing }"

// car-1 and car-5 have a gap in rack.
fn five_cars() -> Plant {
  var plant = Plant.new("options tow, roof {hitch} {rack}")
  plant.add_order("car-1", 1, ["tow"])
  plant.add_order("car-9", 2, ["tow", "roof"])
  plant.add_order("car-10", 2, ["roof"])
  plant.add_order("car-4", 2, [])
  plant.add_order("car-5", 4, ["tow"])
  plant
}

fn need(id: Str, day: Int, quantity: Int) -> Need { Need { id, day, quantity } }

test "the orders that need a part are listed by day, and then in byte order of id" {
  expect five_cars().orders_needing("BOLT", 1, 4)
    == [need("car-1", 1, 4), need("car-10", 2, 2), need("car-9", 2, 6), need("car-5", 4, 4)]
}

test "a part that no order needs is told apart from one that no rule names" {
  plant = five_cars()
  expect plant.orders_needing("HITCH", 3, 3) == some([])
  expect plant.orders_needing("BOLT", 4, 1) == some([])
  expect plant.orders_needing("WHEEL", 1, 4) is none
}

test "an order's need is exact beyond 32 bits, and counts a part that a rule lists twice" {
  var plant = five_cars()
  plant.edit_rules("family extra \{ tow and roof => 4294967295 BOLT, 4294967295 BOLT }")
  plant.move_order("car-9", highest)
  expect plant.orders_needing("BOLT", highest, highest) == [need("car-9", highest, 8_589_934_596)]
  expect plant.orders_needing("BOLT", lowest, lowest) == some([])
}
