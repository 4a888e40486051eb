// Examples of which orders need a part, what runs short and who waits.
import demand { Need, Plant, SupplyError }
import ./helpers { deliveries, evaluations, held, highest, hitch, lowest, short, tow_and_roof }

const rack_with_gap = "family rack \{ roof => 1 RACK, 2 BOLT  not tow => nothing }"

// car-1 and car-5 have a gap in rack.
fn five_cars() -> Plant {
  var plant = Plant.new("{tow_and_roof} {hitch} {rack_with_gap}")
  plant.add_order("car-1", 1, ["tow"])
  plant.add_order("car-9", 2, ["tow", "roof"])
  plant.add_order("car-10", 2, ["roof"])
  plant.add_order("car-4", 2, [])
  plant.add_order("car-5", 4, ["tow"])
  plant
}

fn supplied() -> Plant {
  var plant = five_cars()
  plant.set_supply("BOLT", deliveries([(6, 5), (1, 6), (3, 3), (1, 2)]))
  plant.set_supply("HITCH", deliveries([(0, 1), (7, 1)]))
  plant
}

fn need(id: Str, day: Int, quantity: Int) -> Need { Need { id, day, quantity } }

fn expect_as_supplied(plant: Plant) {
  expect plant.shortages(1, 9) == [short("BOLT", 2, 5), short("HITCH", 2, 2)]
  expect plant.held_up_orders(1, 9) == [
    held("car-9", 2, [("BOLT", 4), ("HITCH", 1)], 7),
    held("car-5", 4, [("BOLT", 4), ("HITCH", 1)], none),
  ]
}

fn expect_all_clear(plant: Plant) {
  expect plant.shortages(lowest, highest).is_empty()
  expect plant.held_up_orders(lowest, highest).is_empty()
}

test "the orders that need a part are listed by day, and then in byte order of id" {
  expect five_cars().orders_needing("BOLT", 1, 4)
    == [need("car-1", 1, 4), need("car-10", 2, 2), need("car-9", 2, 6), need("car-5", 4, 4)]
}

test "a part that no order needs is told apart from one that no rule names" {
  plant = five_cars()
  expect plant.orders_needing("HITCH", 3, 3) == some([])
  expect plant.orders_needing("BOLT", 4, 1) == some([])
  expect plant.orders_needing("WHEEL", 1, 4) is none
}

test "an order's need is exact beyond 32 bits, and counts a part that a rule lists twice" {
  var plant = five_cars()
  plant.edit_rules("family extra \{ tow and roof => 4294967295 BOLT, 4294967295 BOLT }")
  plant.move_order("car-9", highest)
  expect plant.orders_needing("BOLT", highest, highest) == [need("car-9", highest, 8_589_934_596)]
  expect plant.orders_needing("BOLT", lowest, lowest) == some([])
}

test "supply doesn't change demand or gaps" {
  plant = supplied()
  expect plant.total_demand().parts == Map.of_pairs([("BOLT", 16), ("HITCH", 3), ("RACK", 2)])
  expect plant.gaps() == five_cars().gaps()
  for day in 0..9 { expect plant.demand_on(day) == five_cars().demand_on(day) }
}

test "a change of supply that's refused says why, and changes nothing" {
  var plant = supplied()
  expect plant.set_supply("BOLT", deliveries([(1, 100), (2, -1)])) fails :quantity_out_of_range(
    "BOLT"
  )
  expect plant.set_supply("BOLT", deliveries([(1, 4_294_967_296)])) fails :quantity_out_of_range(
    "BOLT"
  )
  expect plant.set_supply("BLOT", deliveries([(1, 100)])) fails :unknown_part("BLOT")
  expect plant.set_supply("BLOT", deliveries([(1, -1)])) fails :unknown_part("BLOT")
  expect plant.set_supply("RACK", deliveries([(1, -1)])) fails :quantity_out_of_range("RACK")
  expect plant.clear_supply("RACK") fails :supply_not_set("RACK")
  expect plant.clear_supply("BLOT") fails :supply_not_set("BLOT")
  expect_as_supplied(plant)
}

test "each error's message names the part" {
  expect "{SupplyError.unknown_part("BLOT")}" == "no rule names the part BLOT"
  expect "{SupplyError.supply_not_set("RACK")}" == "the supply of RACK isn't set"
  expect "{SupplyError.quantity_out_of_range("BOLT")}"
    == "a delivery of BOLT has a quantity that isn't from 0 to 4,294,967,295"
}

test "a supply whose part no rule names can be cleared once, but not set" {
  var plant = supplied()
  plant.remove_family("hitch")
  expect_all_clear(plant)
  expect plant.set_supply("HITCH", []) fails :unknown_part("HITCH")
  plant.clear_supply("HITCH")
  expect plant.clear_supply("HITCH") fails :supply_not_set("HITCH")
}

test "a part can be supplied even if only a rule that no car reaches names it" {
  var plant = five_cars()
  plant.edit_rules("family spare \{ tow or not tow => nothing  else => 1 WHEEL }")
  plant.set_supply("WHEEL", [])
  expect plant.orders_needing("WHEEL", lowest, highest) == some([])
}

test "a part whose supply isn't set is unlimited" { expect_all_clear(five_cars()) }

test "a shortage's first day and largest shortfall are within the range" {
  plant = supplied()
  expect_as_supplied(plant)
  expect plant.shortages(3, 3) == [short("BOLT", 3, 1), short("HITCH", 3, 1)]
  expect plant.shortages(6, 9) == [short("HITCH", 6, 2)]
  expect plant.shortages(1, 1).is_empty() and plant.shortages(9, 1).is_empty()
}

test "the range only picks which held-up orders are listed" {
  plant = supplied()
  expect plant.held_up_orders(3, 9) == [held("car-5", 4, [("BOLT", 4), ("HITCH", 1)], none)]
  expect plant.held_up_orders(2, 2) == [held("car-9", 2, [("BOLT", 4), ("HITCH", 1)], 7)]
  expect plant.held_up_orders(5, 9).is_empty() and plant.held_up_orders(9, 1).is_empty()
}

test "asking evaluates no rules" {
  plant = supplied()
  expect_as_supplied(plant)
  expect evaluations(plant) == [("hitch", 2), ("rack", 4)]
}

test "moving each held-up order to its ready day, or removing it, ends every shortage" {
  var plant = supplied()
  plant.move_order("car-9", 7)
  plant.remove_order("car-5")
  expect_all_clear(plant)
}

test "an order that's never ready keeps its place in the queue for its other parts" {
  var plant = five_cars()
  plant.set_supply("HITCH", [])
  plant.set_supply("BOLT", deliveries([(1, 4), (3, 2)]))
  expect plant.held_up_orders(1, 2).first_items(2)
    == [held("car-1", 1, [("HITCH", 1)], none), held("car-10", 2, [("BOLT", 2)], 3)]
}

test "an order can be moved to a day that has no parts for it" {
  var plant = supplied()
  plant.move_order("car-5", 0)
  expect plant.shortages(0, 9) == [short("BOLT", 0, 8), short("HITCH", 1, 2)]
  expect plant.held_up_orders(0, 9) == [
    held("car-5", 0, [("BOLT", 4)], 1),
    held("car-1", 1, [("HITCH", 1)], 7),
    held("car-10", 2, [("BOLT", 2)], 3),
    held("car-9", 2, [("BOLT", 6), ("HITCH", 1)], none),
  ]
}

test "a supply outlasts edits and removed families, and the answers follow the rules" {
  var plant = supplied()
  plant.edit_rules("family hitch \{ tow => 1 HITCH-B, 3 BOLT  else => nothing }")
  expect plant.shortages(1, 9) == [short("BOLT", 2, 2)]
  expect plant.held_up_orders(1, 9)
    == [held("car-9", 2, [("BOLT", 2)], 3), held("car-5", 4, [("BOLT", 2)], 6)]
  expect plant.set_supply("HITCH", []) fails :unknown_part("HITCH")

  plant.edit_rules(hitch)
  expect_as_supplied(plant)

  plant.remove_family("hitch")
  expect_all_clear(plant)
  plant.edit_rules(hitch)
  expect_as_supplied(plant)
}

test "a supply can be replaced, cleared or empty" {
  var plant = supplied()
  plant.set_supply("BOLT", deliveries([(1, 0), (2, 16)]))
  plant.clear_supply("HITCH")
  plant.set_supply("RACK", [])
  expect plant.shortages(1, 9) == [short("BOLT", 1, 4), short("RACK", 2, 2)]
  expect plant.held_up_orders(1, 9) == [
    held("car-1", 1, [("BOLT", 4)], 2),
    held("car-10", 2, [("RACK", 1)], none),
    held("car-9", 2, [("RACK", 1)], none),
  ]
}

test "the most distant days and the largest delivery are exact" {
  var plant = five_cars()
  plant.move_order("car-1", lowest)
  plant.set_supply("HITCH", deliveries([(highest, 4_294_967_295)]))
  expect plant.shortages(lowest, highest) == [short("HITCH", lowest, 3)]
  expect plant.held_up_orders(lowest, highest) == [
    held("car-1", lowest, [("HITCH", 1)], highest),
    held("car-9", 2, [("HITCH", 1)], highest),
    held("car-5", 4, [("HITCH", 1)], highest),
  ]
  expect plant.shortages(highest, highest).is_empty()
}
