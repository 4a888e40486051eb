// Calculates a car plant's daily demand for parts.
//
// Almost every car is unique, but each family of parts depends on only a few of its options. A
// Plant squeezes those options into a short key, and evaluates a family's rules once for each key.

pub module

import bitset { BitSet }
import scan
import ./catalog { Catalog, Family }
import ./keys { Squeezer }
import ./rules { OptionId, Options, Rule }
import ./tally { Tally }

// Days are numbered however the caller likes, as long as a later day has a higher number.
pub type Day = Int

// Says what's wrong with a text of rules, and at which line and column.
pub type RulesError = scan.ParseError

pub type OrderError = duplicate_order(Text) | unknown_order(Text) | unknown_option(Text)

OrderError is Shown {
  fn text(self) -> Text {
    match self {
      :duplicate_order(id) => "the order {id} is already scheduled"
      :unknown_order(id) => "the order {id} isn't scheduled"
      :unknown_option(name) => "the option {name} isn't declared"
    }
  }
}

pub data UnknownFamily { name: Text }

UnknownFamily is Shown {
  fn text(self) -> Text { "there's no family named {@name}" }
}

// Both Maps are in order of name, and leave out zeros.
pub data Demand {
  parts: Map<Text, Int>,    // How many of each part are needed.
  missing: Map<Text, Int>,  // How many cars have no valid part in each family.
}

// A combination of options for which none of a family's rules gives a part. Each option that the
// family examines is either in `fitted` or in `absent`. All three lists are in order of name.
pub data Gap { family: Text, fitted: List<Text>, absent: List<Text>, orders: List<Text> }

pub type TableKind = direct | hashed

pub data FamilyInfo {
  name: Text,
  examined: List<Text>,  // The options that make up its key, in order of name.
  table_kind: TableKind,
  evaluations: Int,  // How often its rules have been evaluated since they last changed.
}

type Order { day: Day, options: BitSet }

pub type Plant { options: Options, catalog: Catalog, orders: Map<Text, Order>, tally: Tally }

// Returns a plant with these rules and no orders.
pub fn Plant.new(rules_text: Str) -> Plant fails RulesError {
  var plant = Plant { options: Map(), catalog: Catalog.new([]), orders: Map(), tally: Tally.new(0) }
  plant.edit_rules(rules_text)
  plant
}

// Declares the text's options, and gives each of its families the rules that it has there. A family
// that's new or different starts with no answers, and every order is classified in it again. All
// other families stay as they are, whether or not the text repeats them.
pub fn Plant.edit_rules(edit self, rules_text: Str) fails RulesError {
  claim if fails { identical(self, old self) }

  var book = rules.parse(rules_text, @options)
  for family in @catalog.families {
    if book.families.get(family.name) is some(rules) and rules == family.rules {
      book.families.swap_remove(family.name)
    }
  }

  @options = book.options
  if book.families.is_empty() { return }
  @replace_families(Set.of(book.families.keys()), book.families)
}

pub fn Plant.remove_family(edit self, name: Str) fails UnknownFamily {
  claim if fails { identical(self, old self) }

  if not @catalog.families.any(family => family.name == name) { fail UnknownFamily { name } }
  @replace_families(Set.of([copy name]), Map())
}

fn Plant.replace_families(edit self, dropped: Set<Text>, added: Map<Text, List<Rule>>) {
  // The new families are counted by themselves, so that the work doesn't depend on the others.
  var catalog = Catalog.new(added.map((name, rules) => Family.new(name, rules)))
  var tally = Tally.new(catalog.slot_count)
  for _, order in @orders { tally.add_car(order.day, catalog.classify(order.options)) }

  kept = @catalog.replace_families(dropped, catalog)
  @tally.replace_slots(kept, tally)
}

// Schedules a car that has these options and no others.
pub fn Plant.add_order(edit self, id: Str, day: Day, options: [Str]) fails OrderError {
  claim fails == ((old self).day_of(id) is not none or options.any(name => not @options.has(name)))
  claim if fails { identical(self, old self) } else { @day_of(id) == day }

  if @orders.has(id) { fail :duplicate_order(id) }
  var fitted = BitSet.new()
  for name in options {
    fitted.add(@options.get(name) else fail :unknown_option(name))
  }

  @tally.add_car(day, @catalog.classify(fitted))
  @orders[id] = Order { day, options: fitted }
}

// Takes the same time however many orders there are, and evaluates no rules.
pub fn Plant.move_order(edit self, id: Str, day: Day) fails OrderError {
  claim fails == ((old self).day_of(id) is none)
  claim if fails { identical(self, old self) } else { @day_of(id) == day }
  claim every other: Text {
    other == id or identical(@orders.get(other), (old @orders).get(other))
  }

  // The total demand is worked out from just these two things.
  claim every slot: Size { @tally.total(slot) == (old @tally).total(slot) }
  claim identical(@catalog.sources, old @catalog.sources)

  edit order = @orders.get(id) else fail :unknown_order(id)
  if order.day == day { return }

  // Storing each order's slots would take kilobytes a car, so they're looked up again.
  @tally.move_car(order.day, day, @catalog.classify(order.options))
  order.day = day
}

pub fn Plant.remove_order(edit self, id: Str) fails OrderError {
  claim fails == ((old self).day_of(id) is none)
  claim if fails { identical(self, old self) } else { @day_of(id) is none }

  order = @orders.swap_remove(id) else fail :unknown_order(id)
  @tally.remove_car(order.day, @catalog.classify(order.options))
}

// Returns none if the order isn't scheduled.
pub fn Plant.day_of(self, id: Str) -> Day? { @orders.get(id)?.day }

// Returns how many of one part a day needs, or none if no rule names that part. This is much
// quicker than asking for the whole day's demand.
pub fn Plant.quantity_on(self, day: Day, part: Str) -> Int? {
  sources = try @catalog.sources.get(part)
  counts = @tally.counts_on(day) else return 0
  sources.sum(source => Int(counts[source.slot]) * source.quantity)
}

pub fn Plant.demand_on(self, day: Day) -> Demand { @demand_between(day, day) }

pub fn Plant.total_demand(self) -> Demand { @demand_between(Int.min_value(), Int.max_value()) }

// Returns the demand from the first day to the last, including both.
pub fn Plant.demand_between(self, first: Day, last: Day) -> Demand {
  counts = @tally.counts_between(first, last)
  var parts = Map<Text, Int>()
  for part, sources in @catalog.sources {
    quantity = sources.sum(source => counts[source.slot] * source.quantity)
    if quantity > 0 { parts[part] = quantity }
  }

  Demand { parts, missing: @missing_by_family(counts) }
}

fn Plant.missing_by_family(self, counts: [Int]) -> Map<Text, Int> {
  var missing = List<(Text, Int)>(), first_slot = 0
  for family in @catalog.families {
    cars = counts[first_slot + family.decision.no_match]
    if cars > 0 { missing.push((family.name, cars)) }
    first_slot += family.slot_count()
  }

  Map.of_pairs(missing.sorted())
}

// Lists the combinations with no valid part that scheduled cars have, in order of family and then
// of their first order. If there are any, this looks at every order.
pub fn Plant.gaps(self) -> List<Gap> {
  missing = @missing_by_family(@tally.counts_between(Int.min_value(), Int.max_value()))
  if missing.is_empty() { return [] }

  var families = List<read Family>(), squeezer = Squeezer.new()
  for family in @catalog.families {
    if missing.has(family.name) {
      families.push(family)
      squeezer.add_family(family.decision.examined)
    }
  }

  var orders_by_key = List.filled(families.size, Map<List<u64>, List<Text>>())
  for id, order in @orders {
    squeezer.squeeze(order.options)
    var key_at = 0
    for position, family in families {
      key = squeezer.keys[key_at..key_at + family.key_words()]
      choice = family.answers.get(key) else panic("every scheduled car has been classified")
      if choice == family.decision.no_match {
        orders_by_key[position].get_or_insert(key, []).push(id)
      }

      key_at += key.size
    }
  }

  var gaps = List<Gap>()
  for position, family in families {
    for key, orders in orders_by_key[position] {
      (fitted, absent) = keys.expand(key, family.decision.examined)
      gaps.push(Gap {
        family: family.name,
        fitted: @names_of(fitted),
        absent: @names_of(absent),
        orders: orders.sorted(),
      })
    }
  }

  gaps.sorted_by(gap => (gap.family[..], gap.orders[0][..]))
}

// Describes each family, in order of name.
pub fn Plant.families(self) -> List<FamilyInfo> {
  infos = @catalog.families.map(family => FamilyInfo {
    name: family.name,
    examined: @names_of(family.decision.examined),
    table_kind: match family.answers {
      :direct(_) => :direct
      :hashed(_) => :hashed
    },
    evaluations: family.evaluations,
  })

  infos.sorted_by(info => info.name[..])
}

fn Plant.names_of(self, options: [OptionId]) -> List<Text> {
  options.map(option => copy @options.key_at(option)).sorted()
}
