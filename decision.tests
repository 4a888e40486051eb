fn compiled(rules_text: Str) -> Decision {
  Decision.new(rules.parse("options a, b, c, d family f \{ {rules_text} }").families["f"])
}

test "a family examines only the options that it names, once each" {
  expect compiled("d and not b => 1 P  b or d => 1 Q").examined == [1, 3]
  expect compiled("else => 1 P").examined.is_empty()
}

test "the first rule that matches wins" {
  decision = compiled("b and d => 1 BOTH  b => 1 B  d => 1 D")
  expect [0, 1, 2, 3].map(key => decision.choose([u32(key)])) == [decision.no_match, 1, 2, 0]
}

test "a family with no rules matches nothing, and `else` matches everything" {
  expect compiled("").choose([0]) == compiled("").no_match
  expect compiled("else => 1 P").choose([0]) == 0
}

fn meets(condition: Condition, car: [OptionId]) -> Bool {
  match condition {
    :option(option) => car.has(option)
    :unless(inner) => not meets(inner, car)
    :all_of(terms) => terms.all(term => meets(term, car))
    :any_of(terms) => terms.any(term => meets(term, car))
  }
}

test "compiled rules choose what the written ones do" (
  conditions: List<Condition>,
  bits: [u32; 8],
) {
  decision = Decision.new(conditions.map(condition => Rule { condition, parts: [] }))
  key = List.filled_by(decision.examined.size / 32 + 1, word => bits[word % 8])
  var car = List<OptionId>()
  for bit, option in decision.examined {
    if (key[bit / 32] >> (bit % 32)) % 2 == 1 { car.push(option) }
  }

  expected = conditions.find_where(condition => meets(condition, car)) else conditions.size
  expect decision.choose(key) == expected
}
