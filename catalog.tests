fn catalog_of(text: Str) -> Catalog {
  Catalog.new(rules.parse(text).families.map((name, rules) => Family.new(name, rules)))
}

const seats_and_roof = """
  options sport, leather, sunroof
  family seats \{
    sport and leather => 2 SPORT-SEAT, 8 BOLT
    not sport => 2 PLAIN-SEAT
  }
  family roof \{
    sunroof => 1 GLASS, 4 BOLT
    else => nothing
  }
  """

test "a car gets one slot in each family" {
  var catalog = catalog_of(seats_and_roof)
  expect catalog.slot_count == 6
  expect catalog.classify(BitSet.of([0, 1, 2])) == [0, 3]
  expect catalog.classify(BitSet.of([])) == [1, 4]
  expect catalog.classify(BitSet.of([0])) == [2, 4]
}

test "a part is traced to every slot that needs it" {
  catalog = catalog_of(seats_and_roof)
  expect catalog.sources.keys() == ["BOLT", "GLASS", "PLAIN-SEAT", "SPORT-SEAT"]
  expect catalog.sources["BOLT"]
    == [Source { slot: 0, quantity: 8 }, Source { slot: 3, quantity: 4 }]
}

test "rules are evaluated once for each key, even one that matches nothing" {
  var catalog = catalog_of(seats_and_roof)
  for bits in 0..64 { _ = catalog.classify(BitSet.of_words([u64(bits)])) }
  expect catalog.families.map(family => family.evaluations) == [4, 2]
}
