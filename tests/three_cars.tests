// Examples in which one small schedule goes through changes of rules, orders and supplies.
import demand { Gap, OptionLeftOut, Plant, UnknownFamily }
import ./helpers { deliveries, evaluations, held, hitch, hitch_and_rack, listed, rack, short }
import ./helpers { total, tow_and_roof }

const first_total = "12 BOLT, 3 HITCH, 2 RACK"

fn three_cars() -> Plant {
  var plant = Plant.new(hitch_and_rack)
  plant.add_order("car-1", 1, ["tow", "roof"])
  plant.add_order("car-2", 2, ["tow"])
  plant.add_order("car-3", 4, ["tow", "roof"])
  plant
}

test "a whole file has to have an option that an edit declared" {
  var plant = three_cars()
  expect total(plant) == first_total
  plant.edit_rules("options sport")
  expect plant.replace_rules(hitch_and_rack) fails OptionLeftOut { name: "sport" }

  plant.replace_rules("{hitch_and_rack}options sport")
  expect total(plant) == first_total
}

test "two families can swap names" {
  var plant = three_cars()
  swapped = [hitch.replace("hitch", "rack"), rack.replace("rack", "hitch")]
  plant.replace_rules("{tow_and_roof}\n{swapped.join("\n")}")
  expect total(plant) == first_total
  expect evaluations(plant) == [("hitch", 2), ("rack", 1)]
  expect plant.families().map(info => info.examined) == [["roof"], ["tow"]]
}

test "a family that's left out is gone, and comes back with no answers" {
  var plant = three_cars()
  plant.remove_order("car-2")
  expect evaluations(plant) == [("hitch", 1), ("rack", 2)]

  plant.replace_rules("{tow_and_roof}\n{hitch}")
  expect plant.remove_family("rack") fails UnknownFamily { name: "rack" }

  plant.edit_rules(rack)
  expect total(plant) == "8 BOLT, 2 HITCH, 2 RACK"
  expect evaluations(plant) == [("hitch", 1), ("rack", 1)]
}

test "cars that a new file leaves in a gap no longer wait for that family's part" {
  var plant = three_cars()
  plant.set_supply("RACK", [])
  plant.replace_rules("""
    options roof, tow
    {hitch}
    family rack \{ roof and not tow => 1 RACK  not roof => nothing }
    """)

  expect total(plant) == "12 BOLT, 3 HITCH" and listed(plant.total_demand().missing) == "2 rack"
  expect plant.gaps()
    == [Gap { family: "rack", fitted: ["roof", "tow"], absent: [], orders: ["car-1", "car-3"] }]
  expect plant.shortages(1, 9).is_empty() and plant.held_up_orders(1, 9).is_empty()
}

test "removing a car that was built frees its part, until the supply is lowered too" {
  var plant = three_cars()
  plant.set_supply("HITCH", deliveries([(0, 1), (6, 1)]))
  both_wait = [held("car-2", 2, [("HITCH", 1)], 6), held("car-3", 4, [("HITCH", 1)], none)]
  expect plant.held_up_orders(1, 9) == both_wait

  plant.remove_order("car-1")
  expect plant.held_up_orders(1, 9) == [held("car-3", 4, [("HITCH", 1)], 6)]

  plant.set_supply("HITCH", deliveries([(6, 1)]))
  expect plant.held_up_orders(1, 9) == both_wait
}

test "an order that's moved to its ready day alone can end up behind one that takes its part" {
  var plant = three_cars()
  plant.set_supply("HITCH", deliveries([(0, 1), (6, 1)]))
  expect plant.held_up_orders(1, 2) == [held("car-2", 2, [("HITCH", 1)], 6)]

  plant.move_order("car-2", 6)
  expect plant.held_up_orders(1, 9)
    == [held("car-3", 4, [("HITCH", 1)], 6), held("car-2", 6, [("HITCH", 1)], none)]
}

test "parts that run short on different days each hold up their own order, past closed days" {
  var plant = three_cars()
  plant.set_supply("HITCH", deliveries([(0, 1), (3, 2)]))
  plant.set_supply("RACK", deliveries([(0, 1), (6, 1)]))
  for day in [3, 6, 7] { plant.close_day(day) }
  expect plant.shortages(1, 9) == [short("HITCH", 2, 1), short("RACK", 4, 1)]

  car_3 = held("car-3", 4, [("RACK", 1)], 8)
  expect plant.held_up_orders(1, 9) == [held("car-2", 2, [("HITCH", 1)], 4), car_3]
  expect plant.held_up_orders(3, 9) == [car_3]
}
