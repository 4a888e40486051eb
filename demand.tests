import ./tests/helpers { listed, seats_and_roof }

// Order D has no valid seats.
fn small_plant() -> Plant {
  var plant = Plant.new(seats_and_roof)
  plant.add_order("A", 1, ["sport", "leather", "sunroof"])
  plant.add_order("B", 1, [])
  plant.add_order("C", 2, ["leather"])
  plant.add_order("D", 3, ["sunroof", "sport"])
  plant
}

// A Plant has values that only proofs can read, and so has no `==`.
fn expect_unchanged(plant: Plant) {
  was = small_plant()
  expect plant.options == was.options and plant.texts == was.texts
  expect plant.orders.keys() == was.orders.keys() and plant.families() == was.families()
  expect plant.gaps() == was.gaps() and plant.total_demand() == was.total_demand()
  for day in 0..5 { expect plant.demand_on(day) == was.demand_on(day) }
}

test "a day's demand adds up its cars' parts, across families" {
  plant = small_plant()
  expect listed(plant.demand_on(1).parts) == "12 BOLT, 1 GLASS, 2 PLAIN-SEAT, 2 SPORT-SEAT"
  expect listed(plant.demand_on(2).parts) == "2 PLAIN-SEAT"
  expect plant.demand_on(9) == Demand { parts: Map(), missing: Map() }
}

test "a range of days includes both of its ends" {
  plant = small_plant()
  expect listed(plant.demand_between(2, 3).parts) == "4 BOLT, 1 GLASS, 2 PLAIN-SEAT"
  expect plant.demand_between(1, 3) == plant.total_demand()
  expect plant.demand_between(3, 1).parts.is_empty()
}

test "a car with no valid part in one family is counted as missing, and gets its other parts" {
  plant = small_plant()
  expect listed(plant.demand_on(3).missing) == "1 seats"
  expect listed(plant.demand_on(3).parts) == "4 BOLT, 1 GLASS"
  expect plant.demand_between(1, 2).missing.is_empty()
}

test "a part that's not needed is told apart from one that doesn't exist" {
  plant = small_plant()
  expect plant.quantity_on(1, "BOLT") == 12
  expect plant.quantity_on(2, "BOLT") == 0 and plant.quantity_on(9, "BOLT") == 0
  expect plant.quantity_on(1, "BLOT") is none
}

test "an order that's refused changes nothing" {
  var plant = small_plant()
  expect plant.add_order("A", 5, []) fails :duplicate_order("A")
  expect plant.add_order("E", 5, ["sport", "spoiler"]) fails :unknown_option("spoiler")
  expect plant.move_order("E", 5) fails :unknown_order("E")
  expect plant.remove_order("E") fails :unknown_order("E")
  expect plant.day_of("A") == 1 and plant.day_of("E") is none
  expect plant.total_demand() == small_plant().total_demand()
  plant.add_order("E", 5, [])
}

test "an order is refused just when it names an undeclared option" (
  picks: List<u8>,
  others: List<Text>,
) {
  declared: List<Text> = ["sport", "leather", "sunroof"]
  options = picks.map(pick => copy declared[pick % 3]) + others
  var plant = small_plant()
  if options.any(name => not declared.has(name)) {
    expect plant.add_order("E", 1, options) fails :unknown_option(_)
    expect_unchanged(plant)
  } else {
    plant.add_order("E", 1, options)
  }
}

test "the most distant days and the largest quantities are exact" {
  var plant = Plant.new("options a family f \{ a => 4294967295 P, 1 P }")
  plant.add_order("first", Int.min_value(), ["a", "a"])
  plant.add_order("last", Int.max_value(), ["a"])
  expect listed(plant.total_demand().parts) == "8589934592 P"
  expect plant.quantity_on(Int.max_value(), "P") == 4_294_967_296
}

test "a plant with no rules needs no parts" {
  var plant = Plant.new("")
  plant.add_order("A", 0, [])
  expect plant.total_demand() == Demand { parts: Map(), missing: Map() }
}

test "cars that were scheduled before there were any families are counted in the first one" {
  var plant = Plant.new("options a")
  for number in 0..100 { plant.add_order("{number}", 1, ["a"]) }
  plant.edit_rules("family f \{ a => 1 P }")
  expect plant.quantity_on(1, "P") == 100 and listed(plant.total_demand().parts) == "100 P"
  for number in 0..100 { plant.move_order("{number}", 2) }
  expect plant.quantity_on(1, "P") == 0 and listed(plant.demand_on(2).parts) == "100 P"
}

test "a part that many rules call for is added up over them all" {
  family_count = each(max_sources_to_count, max_sources_to_count + 1)
  families = List.filled_by(family_count, number => "family f{number} \{ a => 2 BOLT }")
  var plant = Plant.new("options a {families.join(" ")}")
  plant.add_order("A", 1, ["a"])
  plant.add_order("B", 1, [])
  expect plant.quantity_on(1, "BOLT") == family_count * 2 and plant.quantity_on(2, "BOLT") == 0
}

test "a car takes its parts along when it moves" {
  var plant = small_plant()
  plant.move_order("A", 2)
  expect plant.day_of("A") == 2
  expect listed(plant.demand_on(1).parts) == "2 PLAIN-SEAT"
  expect listed(plant.demand_on(2).parts) == "12 BOLT, 1 GLASS, 2 PLAIN-SEAT, 2 SPORT-SEAT"
}

test "a move to the same day, a busy day or an empty one leaves the total as it was" {
  var plant = small_plant()
  plant.move_order(each("A", "C", "D"), each(-1..5))
  expect plant.total_demand() == small_plant().total_demand()
}

test "a removed car needs nothing, and its id can be used again" {
  var plant = small_plant()
  plant.remove_order("A")
  expect listed(plant.demand_on(1).parts) == "2 PLAIN-SEAT"
  plant.add_order("A", 1, [])
  expect listed(plant.demand_on(1).parts) == "4 PLAIN-SEAT"
}

test "cars that differ only in other options share one gap" {
  var plant = small_plant()
  plant.add_order("AA", 7, ["sport"])
  expect plant.gaps()
    == [Gap { family: "seats", fitted: ["sport"], absent: ["leather"], orders: ["AA", "D"] }]
}

test "a gap is reported for as long as a scheduled car has it" {
  var plant = small_plant()
  plant.move_order("D", 1)
  expect plant.gaps().size == 1 and listed(plant.demand_on(1).missing) == "1 seats"
  plant.remove_order("D")
  expect plant.gaps().is_empty() and plant.total_demand().missing.is_empty()
}

test "each family and each combination has its own gap" {
  var plant = Plant.new("options b, a family wheels \{ a and b => 4 W } family horn \{}")
  plant.add_order("2", 0, ["a"])
  plant.add_order("1", 0, [])
  expect plant.gaps() == [
    Gap { family: "horn", fitted: [], absent: [], orders: ["1", "2"] },
    Gap { family: "wheels", fitted: [], absent: ["a", "b"], orders: ["1"] },
    Gap { family: "wheels", fitted: ["a"], absent: ["b"], orders: ["2"] },
  ]
}

test "a family says which options it examines, and how often its rules were evaluated" {
  expect small_plant().families() == [
    FamilyInfo { name: "roof", examined: ["sunroof"], table_kind: :direct, evaluations: 2 },
    FamilyInfo {
      name: "seats",
      examined: ["leather", "sport"],
      table_kind: :direct,
      evaluations: 4,
    },
  ]
}

test "an edit applies to the cars that are already scheduled, and can close a gap" {
  var plant = small_plant()
  plant.edit_rules("family seats \{ not sport => 2 PLAIN-SEAT  else => 2 BUCKET }")
  expect listed(plant.demand_on(1).parts) == "4 BOLT, 2 BUCKET, 1 GLASS, 2 PLAIN-SEAT"
  expect plant.quantity_on(1, "SPORT-SEAT") is none
  expect plant.gaps().is_empty()
  plant.move_order("D", 2)
  expect listed(plant.demand_on(2).parts) == "4 BOLT, 2 BUCKET, 1 GLASS, 2 PLAIN-SEAT"
}

test "an edit discards only the answers of the families that it changes" {
  var plant = small_plant()
  for id in ["A", "B", "C"] { plant.remove_order(id) }
  plant.edit_rules(seats_and_roof)
  expect plant.families().map(info => info.evaluations) == [2, 4]

  // This keeps the same key, so an old answer would still look usable.
  plant.edit_rules(seats_and_roof.replace("sport and leather", "sport and not leather"))
  expect plant.families().map(info => info.evaluations) == [2, 1]
  plant.add_order("A", 1, ["sport", "leather"])
  expect plant.gaps().map(gap => gap.orders) == [["A"]]
}

test "cars that were ordered before an option was declared don't have it" {
  var plant = small_plant()
  plant.edit_rules("options tow family hitch \{ tow => 1 HITCH  else => 1 COVER }")
  plant.add_order("E", 1, ["tow"])
  expect plant.quantity_on(1, "HITCH") == 1 and plant.quantity_on(1, "COVER") == 2
}

test "a removed family needs no parts and has no gaps" {
  var plant = small_plant()
  plant.remove_family("seats")
  expect listed(plant.total_demand().parts) == "8 BOLT, 2 GLASS" and plant.gaps().is_empty()
  expect plant.remove_family("seats") fails UnknownFamily { name: "seats" }
  plant.edit_rules(seats_and_roof)
  expect plant.total_demand() == small_plant().total_demand()
}

test "an edit with a mistake anywhere in it changes nothing" {
  var plant = small_plant()
  edit_text = "options tow family roof \{}\nfamily seats \{ sprot => 2 BUCKET }"
  expect plant.edit_rules(edit_text) fails RulesError { line: 2, column: 16, .. }
  expect_unchanged(plant)
}

test "rules with a mistake make no plant" {
  expect Plant.new("options a\nfamily f \{ b => 1 P }") fails RulesError { line: 2, column: 12, .. }
}

test "one family can have more options and rules than 16 bits could number" {
  set_time_limit(120s)

  names = List.filled_by(70_000, number => "O{number}")
  rules_text = names.map(name => "{name} => 1 FOR-{name}").join("\n")
  var plant = Plant.new("options {names.join(", ")} family huge \{ {rules_text} }")
  plant.add_order("last", 0, ["O69999"])
  plant.add_order("none", 0, [])
  plant.move_order("last", 1)
  expect listed(plant.demand_on(1).parts) == "1 FOR-O69999"
  expect plant.gaps().map(gap => gap.absent.size) == [70_000]

  plant.edit_rules("family huge \{ {names.join(" or ")} => 1 ANY }")
  expect listed(plant.demand_on(1).parts) == "1 ANY"
}

test "a refusal names what was refused" {
  expect "{OrderError.duplicate_order("A")}" == "the order A is already scheduled"
  expect "{OrderError.unknown_order("A")}" == "the order A isn't scheduled"
  expect "{OrderError.unknown_option("tow")}" == "the option tow isn't declared"
  expect "{UnknownFamily { name: "roof" }}" == "there's no family named roof"
}
