// README.md's second example, which waiting.tests checks word for word.
import demand { Delivery, Plant }

// Removes the orders that can't be built, and moves the other held-up ones to their ready days.
fn reschedule(edit plant: Plant) {
  // Ready days are only safe if no held-up order is left out, so this asks about all days.
  (first, last) = (Int.min_value(), Int.max_value())
  var held_up = plant.held_up_orders(first, last)

  // Removing an order frees its parts, which may be all that a later one needs.
  while held_up.first_where(order => order.ready_day is none) is some(order) {
    plant.remove_order(order.id)
    held_up = plant.held_up_orders(first, last)
  }

  for order in held_up {
    day = order.ready_day else panic("each order that's left has a ready day")
    Console.print("{order.id} waits until day {day}")  // car-2 waits until day 7
    plant.move_order(order.id, day)
  }
}

fn main() {
  var plant = Plant.new("options tow  family hitch \{ tow => 1 HITCH  else => nothing }")
  plant.add_order("car-1", 1, ["tow"])
  plant.add_order("car-2", 2, ["tow"])
  plant.set_supply("HITCH", [Delivery { day: 0, quantity: 1 }, Delivery { day: 7, quantity: 1 }])

  for it in plant.shortages(1, 9) {
    // HITCH is short from day 2, by at most 1
    Console.print("{it.part} is short from day {it.first_day}, by at most {it.largest_shortfall}")
  }

  reschedule(edit plant)
  Console.print("{plant.shortages(1, 9).size} parts are short")  // 0 parts are short
}
