// Examples of giving a plant all its rules at once.
import demand { Plant }

const options = "options tow, roof"
const hitch = "family hitch \{ tow => 1 HITCH, 4 BOLT  else => nothing }"
const rack = "family rack \{ roof => 1 RACK  else => nothing }"
const file = "{options}\n{hitch}\n{rack}\n"

fn two_cars() -> Plant {
  var plant = Plant.new(file)
  plant.add_order("car-1", 1, ["tow", "roof"])
  plant.add_order("car-2", 1, ["tow"])
  plant
}

fn total(plant: Plant) -> Text {
  plant.total_demand().parts.map((part, quantity) => "{quantity} {part}").join(", ")
}

fn evaluations(plant: Plant) -> List<(Text, Int)> {
  plant.families().map(info => (copy info.name, info.evaluations))
}

test "a renamed family takes the place of the old one, and the others keep their answers" {
  var plant = two_cars()
  plant.edit_rules(file.replace("hitch", "towbar"))
  expect total(plant) == "8 BOLT, 2 HITCH, 1 RACK"
  expect evaluations(plant) == [("rack", 2), ("towbar", 1)]
}
