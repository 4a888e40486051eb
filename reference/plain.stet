// The slow and obvious way to calculate demand, which evaluates every rule for every order. The
// tests and the benchmark compare the package with it, so it must never use the package's code.
//
// Options and parts are numbers here, and are written as O1, P1 and so on.

pub type Test = has(Size) | lacks(Size) | both(Test, Test) | either(Test, Test) | opposite(Test)

// A rule with no test is an `else`. Each part is a number and a quantity.
pub data Rule { test: Test?, parts: List<(Size, Int)> }

pub data Order { day: Int, has_option: List<Bool> }

pub data Schedule {
  families: Map<Text, List<Rule>> = Map(),
  orders: Map<Text, Order> = Map(),
  supplies: Map<Text, List<(Int, Int)>> = Map(),  // Each delivery is a day and a quantity.
  closed: Set<Int> = Set(),
}

pub fn Order.passes(self, test: Test) -> Bool {
  match test {
    :has(option) => @has_option[option]
    :lacks(option) => not @has_option[option]
    :both(a, b) => @passes(a) and @passes(b)
    :either(a, b) => @passes(a) or @passes(b)
    :opposite(a) => not @passes(a)
  }
}

pub fn Order.rule_in(self, rules: [Rule]) -> read Rule? {
  from rules

  rules.first_where(rule => if rule.test is some(test) { @passes(test) } else { true })
}

pub fn Order.option_names(self) -> List<Text> {
  var names = List<Text>()
  for option, is_fitted in @has_option {
    if is_fitted { names.push("O{option}") }
  }

  names
}

// Returns the quantity of each part, and the number of cars with no valid part in each family.
pub fn Schedule.demand(self, first: Int, last: Int) -> (Map<Text, Int>, Map<Text, Int>) {
  var parts = Map<Size, Int>(), missing = Map<Text, Int>()
  for _, order in @orders {
    if not first <= order.day <= last { continue }
    for name, rules in @families {
      if order.rule_in(rules) is some(rule) {
        for (part, quantity) in rule.parts { parts.get_or_insert(part, 0) += quantity }
      } else {
        missing.increment(name)
      }
    }
  }

  (Map.of(parts.into_list(), ((part, quantity)) => ("P{part}", quantity)), missing)
}

// Returns every order's day and id, by day and then by id.
pub fn Schedule.queue(self) -> List<(Int, Text)> {
  @orders.map((id, order) => (order.day, copy id)).sorted()
}

// Returns how many of each part one order needs.
pub fn Schedule.needs(self, id: Str) -> Map<Text, Int> {
  var needs = Map<Text, Int>()
  for _, rules in @families {
    rule = @orders[id].rule_in(rules) else continue
    for (part, quantity) in rule.parts { needs.get_or_insert("P{part}", 0) += quantity }
  }

  needs
}

pub fn Schedule.named_parts(self) -> Set<Text> {
  rules = @families.values().flat_map(rules => rules)
  Set.of(rules.flat_map(rule => rule.parts).map(((part, _)) => "P{part}"))
}

fn delivered(supply: [(Int, Int)], last: Int) -> Int {
  supply.sum(((day, quantity)) => if day <= last { quantity } else { 0 })
}

// Returns each short part's first short day, name and largest shortfall. It tries every day.
pub fn Schedule.shortages(self, first: Int, last: Int) -> List<(Int, Text, Int)> {
  var short_days = Map<Text, List<(Int, Int)>>()
  for day in first..=last {
    (parts, _) = @demand(Int.min_value(), day)
    for part, supply in @supplies {
      shortfall = (parts.get(part) else 0) - delivered(supply, day)
      if shortfall > 0 { short_days.get_or_insert(part, []).push((day, shortfall)) }
    }
  }

  short_days.map((part, days) => (days[0].0, copy part, days.map(it => it.1).max() else 0)).sorted()
}

// An order's id, its day, the parts that it lacks in order of name, and its ready day.
pub type HeldUp = (Text, Int, List<(Text, Int)>, Int?)

// Returns the held-up orders over all days.
pub fn Schedule.held_up(self) -> List<HeldUp> {
  var ahead = Map<Text, Int>(), held_up = List<HeldUp>()
  for (day, id) in @queue() {
    var lacking = List<(Text, Int)>(), arrivals = List<Int?>()
    for part, share in @needs(id) {
      supply = @supplies.get(part) else continue
      taken = ahead.get(part) else 0
      ahead[part] = taken + share
      days = supply.map(it => it.0)
      arrival = days.filter(it => delivered(supply, it) >= taken + share).min()
      if arrival is some(came) and came <= day { continue }
      lacking.push((part, share - max(0, delivered(supply, day) - taken)))
      arrivals.push(arrival)
    }

    if arrivals.is_empty() { continue }
    var ready_day = if arrivals.has(none) { none } else { arrivals.filter_map(it => it).max() }
    while ready_day is some(ready) and @closed.has(ready) { ready_day = ready.checked_add(1) }
    held_up.push((id, day, lacking.sorted(), ready_day))
  }

  held_up
}

pub fn options_text(option_count: Size) -> Text {
  "options {List.filled_by(option_count, option => "O{option}").join(", ")}\n"
}

pub fn family_text(name: Str, rules: [Rule]) -> Text {
  var text = "family {name} \{\n"
  for rule in rules {
    condition = if rule.test is some(test) { test_text(test) } else { "else" }
    parts = rule.parts.map(((part, quantity)) => "{quantity} P{part}").join(", ")
    text.add("  {condition} => {if parts.is_empty() { "nothing" } else { parts }}\n")
  }

  text + "}\n"
}

fn test_text(test: Test) -> Text {
  match test {
    :has(option) => "O{option}"
    :lacks(option) => "not O{option}"
    :both(a, b) => "({test_text(a)} and {test_text(b)})"
    :either(a, b) => "({test_text(a)} or {test_text(b)})"
    :opposite(a) => "not {test_text(a)}"
  }
}
