// Examples of giving a plant all its rules at once.
import demand { OptionLeftOut, Plant, RulesError, Shortage }
import ./helpers { evaluations, hitch, hitch_and_rack, rack, total, tow_and_roof }

fn two_cars() -> Plant {
  var plant = Plant.new(hitch_and_rack)
  plant.add_order("car-1", 1, ["tow", "roof"])
  plant.add_order("car-2", 1, ["tow"])
  plant
}

fn expect_unchanged(plant: Plant) {
  expect total(plant) == "8 BOLT, 2 HITCH, 1 RACK" and plant.families() == two_cars().families()
}

test "a renamed family takes the place of the old one, and the others keep their answers" {
  var plant = two_cars()
  plant.replace_rules(hitch_and_rack.replace("hitch", "towbar"))
  expect total(plant) == "8 BOLT, 2 HITCH, 1 RACK"
  expect evaluations(plant) == [("rack", 2), ("towbar", 1)]
}

test "an edit can't tell a whole file from a piece of one, and so keeps the old family" {
  var plant = two_cars()
  plant.edit_rules(hitch_and_rack.replace("hitch", "towbar"))
  expect total(plant) == "16 BOLT, 4 HITCH, 1 RACK"
}

test "a family that's left out is removed, and supplies and closed days stay" {
  var plant = two_cars()
  plant.set_supply("RACK", [])
  plant.close_day(3)
  plant.replace_rules("{tow_and_roof}\n{hitch}\n")
  expect total(plant) == "8 BOLT, 2 HITCH"
  expect plant.shortages(Int.min_value(), Int.max_value()).is_empty()

  plant.replace_rules(hitch_and_rack)
  expect plant.shortages(1, 9) == [Shortage { part: "RACK", first_day: 1, largest_shortfall: 1 }]
  expect plant.closed_days(1, 9) == [3]
}

test "a family keeps its answers if just the file's order, spacing or comments change" {
  var plant = two_cars()
  plant.remove_order("car-2")
  plant.replace_rules("options roof, tow {rack.replace("else", "# No roof.\nelse")} {hitch}")
  expect evaluations(plant) == [("hitch", 1), ("rack", 2)]
  expect total(plant) == "4 BOLT, 1 HITCH, 1 RACK"
}

test "a mistake is reported first, even an undeclared option in a family that's unchanged" {
  var plant = two_cars()
  expect plant.replace_rules(hitch) fails RulesError {
    message: "the option tow isn't declared",
    line: 1,
    column: 16,
    ..,
  }

  expect_unchanged(plant)
}

test "a text may declare new options, and have no families" {
  var plant = two_cars()
  plant.replace_rules("options sport, roof, tow")
  expect plant.families().is_empty() and plant.gaps().is_empty()
  expect total(plant) == "" and plant.total_demand().missing.is_empty()
  expect plant.day_of("car-1") == 1 and plant.day_of("car-2") == 1
  plant.add_order("car-3", 1, ["sport"])
}

test "a renamed option is refused, so that its cars keep their parts" {
  var plant = two_cars()
  renamed = hitch_and_rack.replace("tow", "towbar")
  expect plant.replace_rules(renamed) fails OptionLeftOut { name: "tow" }
  expect_unchanged(plant)
  expect plant.add_order("car-3", 1, ["towbar"]) fails :unknown_option("towbar")

  for id in ["car-1", "car-2"] { plant.remove_order(id) }
  expect plant.replace_rules(renamed) fails OptionLeftOut { name: "tow" }
  expect plant.replace_rules("") fails OptionLeftOut { name: "roof" }
}

test "the message names the option that was left out" {
  expect "{OptionLeftOut { name: "tow" }}"
    == "the option tow is already declared, so it can't be left out"
}

// These are in byte order.
const names: List<Text> = ["10", "9", "B", "_", "a", "a-1", "a.1", "ab"]

type Pick = Int where 0 <= it < 8

fn declaring(picks: [Pick]) -> Text { picks.map(pick => "options {names[pick]}\n").join("") }

test "a text is refused just when it leaves an option out, and the first one is named" (
  earlier: List<Pick>,
  later: List<Pick>,
) {
  var plant = Plant.new(declaring(earlier))
  var declared = later
  if earlier.filter(pick => not later.has(pick)).min() is some(first) {
    expect plant.replace_rules(declaring(later)) fails OptionLeftOut { name }
      and name == names[first]
    declared = earlier
  } else {
    plant.replace_rules(declaring(later))
  }

  for pick, name in names {
    expect (plant.add_order(name, 1, [name]) succeeds) == declared.any(other => other == pick)
  }
}
