// Makes every call that README.md lists. release.sh also releases each call without the others, so
// give each one a line of its own.
import demand { Delivery, Plant }

const rules = "options tow  family hitch \{ tow => 1 HITCH }"

fn main() {
  var plant = Plant.new(rules)
  plant.add_order("car-1", 1, ["tow"])
  plant.move_order("car-1", 2)
  Console.print("{plant.day_of("car-1") else 0}")
  plant.close_day(3)
  Console.print("{plant.closed_days(1, 9)}")
  plant.open_day(3)
  Console.print("{plant.demand_on(2).parts}")
  Console.print("{plant.demand_between(1, 9).parts}")
  Console.print("{plant.total_demand().parts}")
  Console.print("{plant.quantity_on(2, "HITCH") else 0}")
  Console.print("{plant.gaps().size}")
  Console.print("{plant.orders_needing("HITCH", 1, 9)?.size else 0}")
  plant.set_supply("HITCH", [Delivery { day: 7, quantity: 1 }])
  Console.print("{plant.shortages(1, 9).size}")
  Console.print("{plant.held_up_orders(1, 9).size}")
  plant.clear_supply("HITCH")
  plant.replace_rules(rules)
  plant.edit_rules("options roof")
  Console.print("{plant.families().size}")
  plant.remove_family("hitch")
  plant.remove_order("car-1")
}
