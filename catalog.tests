import ./choices { Choices }

fn catalog_of(text: Str) -> Catalog {
  var choices = Choices.new(), catalog = Catalog.new()
  families = rules.parse(text).families.map((name, rules) => {
    decision = Decision.new(rules)
    (copy name, Family.new(decision, choices.take_field(decision.choice_count)))
  })

  catalog.replace([], families, choices.blank_record())
  catalog
}

const seats_and_roof = """
  options sport, leather, sunroof
  family seats \{
    sport and leather => 2 SPORT-SEAT, 8 BOLT
    not sport => 2 PLAIN-SEAT
  }
  family roof \{
    sunroof => 1 GLASS, 4 BOLT
    else => nothing
  }
  """

test "a car gets one choice in each family" {
  var catalog = catalog_of(seats_and_roof)
  expect catalog.classify(OptionSet.of([0, 1, 2], 3)).lanes[0][..2] == [0, 0]
  expect catalog.classify(OptionSet.of([], 3)).lanes[0][..2] == [1, 1]
  expect catalog.classify(OptionSet.of([0], 3)).lanes[0][..2] == [2, 1]
}

test "rules are evaluated once for each key, even one that matches nothing" {
  var catalog = catalog_of(seats_and_roof)
  for bits in 0..64 {
    options = List.filled_by(6, option => u32(option)).filter(option => (bits >> option) & 1 == 1)
    _ = catalog.classify(OptionSet.of(options, 6))
  }

  expect catalog.families.map((_, family) => family.evaluations) == [4, 2]
}
