import ./choices { Choices }
import ./decision { Decision }
import ./tests/helpers { seats_and_roof }

fn catalog_of(text: Str) -> Catalog {
  var choices = Choices.new(), catalog = Catalog.new()
  for name, rules in rules.parse(text).families {
    decision = Decision.new(rules)
    catalog.add(name, Family.new(decision, choices.take_field(decision.choice_count), rules))
  }

  catalog.arrange(choices.blank_record())
  catalog
}

fn Catalog.first_two_choices(edit self, options: [u32]) -> List<u8> {
  @classify(OptionSet.of(options, 3))
  @record.lanes[0][..2].list()
}

test "a car gets one choice in each family" {
  var catalog = catalog_of(seats_and_roof)
  expect catalog.first_two_choices([0, 1, 2]) == [0, 0]
  expect catalog.first_two_choices([]) == [1, 1]
  expect catalog.first_two_choices([0]) == [2, 1]
}

test "rules are evaluated once for each key, even one that matches nothing" {
  var catalog = catalog_of(seats_and_roof)
  for bits in 0..64 {
    options = List.filled_by(6, option => u32(option)).filter(option => (bits >> option) & 1 == 1)
    catalog.classify(OptionSet.of(options, 6))
  }

  expect catalog.families.map((_, family) => family.evaluations) == [4, 2]
}
