// A scheduler fills two days, moves a car, and then mends a rule that left a car without seats.
import demand { Plant }

const rules_text: Str = embed "rules.txt"

const mended_seats = """
  family seats \{
    sport   => 2 SEAT-SPORT, 8 BOLT-M10
    leather => 2 SEAT-LEATHER, 8 BOLT-M10
    else    => 2 SEAT-CLOTH, 8 BOLT-M10
  }
  """

fn print_schedule(title: Str, plant: Plant) {
  Console.print(title)
  for day in 1..=2 {
    parts = plant.demand_on(day).parts.map((part, quantity) => "{quantity} {part}")
    Console.print("  day {day}: {parts.join(", ")}")
  }

  for gap in plant.gaps() {
    combination = gap.fitted + gap.absent.map(option => "not {option}")
    Console.print("  no {gap.family} for {combination.join(" and ")}: {gap.orders.join(", ")}")
  }
}

fn main() {
  var plant = Plant.new(rules_text)
  plant.add_order("car-1", 1, ["red", "leather", "heated", "sunroof"])
  plant.add_order("car-2", 1, ["blue", "leather", "tow"])
  plant.add_order("car-3", 2, ["red", "sport"])
  print_schedule("As scheduled", plant)

  plant.move_order("car-2", 2)
  print_schedule("With car-2 moved to day 2", plant)

  plant.edit_rules(mended_seats)
  print_schedule("With the seat rules mended", plant)
}
