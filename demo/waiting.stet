// README.md's second example, which waiting.tests checks word for word.
import demand { Delivery, Plant }

fn reschedule(edit plant: Plant) {
  for order in plant.held_up_orders(1, 9) {
    if order.ready_day is some(day) {
      Console.print("{order.id} waits until day {day}")  // car-2 waits until day 7
      plant.move_order(order.id, day)
    } else {
      plant.remove_order(order.id)
    }
  }
}

fn main() {
  var plant = Plant.new("options tow  family hitch \{ tow => 1 HITCH  else => nothing }")
  plant.add_order("car-1", 1, ["tow"])
  plant.add_order("car-2", 2, ["tow"])
  plant.set_supply("HITCH", [Delivery { day: 0, quantity: 1 }, Delivery { day: 7, quantity: 1 }])

  for it in plant.shortages(1, 9) {
    // HITCH is short from day 2, by at most 1
    Console.print("{it.part} is short from day {it.first_day}, by at most {it.largest_shortfall}")
  }

  reschedule(edit plant)
  Console.print("{plant.shortages(1, 9).size} parts are short")  // 0 parts are short
}
