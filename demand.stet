// Calculates a car plant's daily demand for parts.
//
// Almost every car is unique, but each family of parts depends on only a few of its options. A
// Plant squeezes those options into a short key, and evaluates a family's rules once for each key.

pub module

part closed_days
part deliveries
part edits
part gaps
part held_up
part orders
part queue
part shortages
part proofs/demand
part proofs/gaps
part proofs/held_up
part proofs/queue
part proofs/shortages, proofs/waiting

import parallel
import scan
import ./answers { Answers }
import ./bill { Source }
import ./bills { Bills, Changes, car_weight, plans_weight }
import ./catalog { Catalog, Plan, plan_of }
import ./choices { Car, Choices }
import ./decision { Decision }
import ./family { Family }
import ./fittings { Fittings, TileKeys, tile_size }
import ./keys { OptionSet, is_key }
import ./layout { Field, lane_count }
import ./meaning { Item, amount, examines, first_match, has_option }
import ./option_index { OptionIndex }
import ./rules { OptionId, Options, Rule, Rulebook, Texts }
import ./supply { Supply }
import ./tally { Tally }

// Days are numbered however the caller likes, as long as a later day has a higher number.
pub type Day = Int

// Says what's wrong with a text of rules, and at which line and column.
pub type RulesError = scan.ParseError

pub data UnknownFamily { name: Text }

UnknownFamily is Shown {
  fn text(self) -> Text { "there's no family named {@name}" }
}

pub data OptionLeftOut { name: Text }

OptionLeftOut is Shown {
  fn text(self) -> Text {
    "the option {@name} is already declared, so it can't be left out"
  }
}

// Both Maps are in order of name, and leave out zeros.
pub data Demand {
  parts: Map<Text, Int>,    // How many of each part are needed.
  missing: Map<Text, Int>,  // How many cars have no valid part in each family.
}

pub type TableKind = direct | hashed

pub data FamilyInfo {
  name: Text,
  examined: List<Text>,  // The options that make up its key, in order of name.
  table_kind: TableKind,
  evaluations: Int,  // How often its rules have been evaluated since they last changed.
}

type Order { day: Day, car: Car, options: ProofOnly<List<u32>> }

pub type Plant {
  options: Options = Map(),
  option_index: OptionIndex = OptionIndex.new(Map()),
  texts: Texts = Map(),
  catalog: Catalog = Catalog.new(),
  orders: Map<Text, Order> = Map(),
  fittings: Fittings = Fittings.new(),
  tally: Tally = Tally.new(),
  bills: Bills = Bills.new(),
  supplies: Map<Text, Supply> = Map(),  // A part that isn't here is unlimited.
  closed: Set<Day> = Set(),
}
  claim rules.are_numbered(@options), @option_index.is_for(@options), @catalog.is_arranged()
  // An edit skips a family whose text it already has, so the text mustn't outlive the family.
  claim every name, _ in @texts { @catalog.families.has(name) }
  // A car never has an option that was declared after it was ordered.
  claim every _, order in @orders {
    every option in order.options { option < @options.size }
  }
  claim every car: Int {
    @fittings.options.has(car) == (@tally.day_of(car) is not none)
  }
  // Each order has a car of its own, on its day.
  claim every _, order in @orders {
    @tally.day_of(order.car) == order.day and @fittings.options.get(order.car) == order.options
  }
  claim every car: Int {
    if @fittings.options.has(car) {
      any _, order in @orders { order.car == car }
    }
  }
  claim every id, order in @orders {
    every other_id, other in @orders { id == other_id or order.car != other.car }
  }
  // No order is ever on a closed day.
  claim every _, order in @orders { not @closed.has(order.day) }
  // The cars' records and the bills follow the families' present rules.
  claim are_classified(@catalog.plans(), @tally.choices, @fittings),
    @bills.are_for(@catalog.plans())

// How many of an item one car needs, going by the first rule that it meets in each family.
spec fn car_needs(item: Item, options: [u32], plans: [Plan]) -> Int {
  plans.sum(plan => amount(item, plan.name, plan.rules, first_match(plan.rules, options)))
}

spec fn Order.needs(self, item: Item, first: Day, last: Day, plans: [Plan]) -> Int {
  if first <= @day <= last { car_needs(item, @options, plans) } else { 0 }
}

// How many of an item some days need, if every order is evaluated separately.
spec fn Plant.needed(self, item: Item, first: Day, last: Day) -> Int {
  @orders.entry_list().sum(entry => entry.value.needs(item, first, last, @catalog.plans()))
}

spec fn Plant.is_demand(self, demand: Demand, first: Day, last: Day) -> Bool {
  every name: Text {
    (demand.parts.get(name) else 0) == @needed(:part(name), first, last)
      and (demand.missing.get(name) else 0) == @needed(:missing(name), first, last)
  }
}

spec fn Plant.has_rules(self, name: Text, rules: [Rule]) -> Bool {
  has_rules(@catalog, name, rules)
}

// Says whether this is the first of the earlier options, in byte order, that a text doesn't
// declare.
spec fn is_first_left_out(name: Text, earlier: Options, declared: Options) -> Bool {
  earlier.has(name)
    and not declared.has(name)
    and every other, _ in earlier { declared.has(other) or name <= other }
}

// So a Family's list of the keys that it has evaluated is complete.
claim never uses Decision.choose except [Family.evaluate, Family.choose]

// With more sources than this, it's quicker to count a whole day than to count each one's slot.
const max_sources_to_count = 64

// Returns a plant with these rules and no orders.
pub fn Plant.new(rules_text: Str) -> Plant fails RulesError {
  claim if rules.parse(rules_text, Options(), Texts()) fails _ { fails }
  claim if rules.parse(rules_text, Options(), Texts()) returns book {
    succeeds
      and result.orders.is_empty()
      and result.supplies.is_empty()
      and result.closed.is_empty()
      and identical(result.options.entry_list(), book.options.entry_list())
      and every name: Text {
        if book.families.get(name) is some(rules) {
          result.has_rules(name, rules)
        } else {
          not result.catalog.families.has(name)
        }
      }
  }

  var plant = Plant {}
  plant.edit_rules(rules_text)
  plant
}

// Declares the text's options, and gives each of its families the rules that it has there. A family
// that's new or different starts with no answers, and every order is classified in it again. All
// other families stay as they are, whether or not the text repeats them.
pub fn Plant.edit_rules(edit self, rules_text: Str) fails RulesError {
  claim if rules.parse(rules_text, old @options, old @texts) fails _ { fails }
  claim if fails { identical(self, old self) }
  claim identical(@orders, old @orders), rules.are_extended(@options, old @options)
  claim identical(@supplies, old @supplies), identical(@closed, old @closed)
  claim if rules.parse(rules_text, old @options, old @texts) returns book {
    succeeds and identical(@options.entry_list(), book.options.entry_list()) and every name: Text {
      if book.families.get(name) is some(rules) {
        @has_rules(name, rules)
      } else {
        @catalog.spares(old @catalog, name)
      }
    }
  }

  // The next edit is compared with these texts, so an outdated one would have it skipped.
  claim if rules.parse(rules_text, old @options, old @texts) returns book {
    every name: Text {
      @texts.get(name) == (book.texts.get(name) else (old @texts).get(name))
        and if book.families.has(name) { book.texts.has(name) }
    }
  }

  @adopt(rules.parse(rules_text, @options, @texts), [])
}

// Takes the text as all the rules, so it has to be one that would make a new plant, and has to
// declare every option that's declared already. The families that it leaves out are removed, and
// the rest are added or replaced as by an edit.
pub fn Plant.replace_rules(edit self, rules_text: Str) fails RulesError | OptionLeftOut {
  claim if rules.parse(rules_text, Options(), Texts()) fails _ { fails RulesError }
  claim if rules.parse(rules_text, Options(), Texts()) returns whole {
    if any name, _ in old @options { not whole.options.has(name) } {
      fails OptionLeftOut { name } and is_first_left_out(name, old @options, whole.options)
    } else if rules.parse(rules_text, old @options, old @texts) returns _ {
      succeeds
    } else {
      fails RulesError
    }
  }

  claim if fails { identical(self, old self) }
  claim identical(@orders, old @orders), rules.are_extended(@options, old @options)
  claim identical(@supplies, old @supplies), identical(@closed, old @closed)
  claim if succeeds and rules.parse(rules_text, old @options, old @texts) returns book {
    identical(@options.entry_list(), book.options.entry_list()) and every name: Text {
      @catalog.families.has(name) == book.defined.has(name)
        and @has_adopted(book, old self, name, not book.defined.has(name))
    }
  }

  // No order is left with an option that the rules no longer have.
  claim if succeeds and rules.parse(rules_text, Options(), Texts()) returns whole {
    every _, order in @orders {
      every option in order.options { whole.options.has(@options.key_at(option)) }
    }
  }

  declared = rules.parse(rules_text).options
  if @options.keys().filter(name => not declared.has(name)).min() is some(name) {
    fail OptionLeftOut { name }
  }

  // A new plant might number the options differently, so the text is read again as an edit.
  book = rules.parse(rules_text, @options, @texts)
  left_out = @catalog.families.keys().filter(name => not book.defined.has(name))
  prove every name: Text {
    left_out.has(name) == (@catalog.families.has(name) and not book.defined.has(name))
  }

  @adopt(book, left_out)
}

pub fn Plant.remove_family(edit self, name: Str) fails UnknownFamily {
  claim fails == (not (old @catalog).families.has(name))
  claim if fails { identical(self, old self) } else { not @catalog.families.has(name) }
  claim identical(@orders, old @orders), identical(@options, old @options)
  claim identical(@supplies, old @supplies), identical(@closed, old @closed)
  claim every other: Text { other == name or @catalog.spares(old @catalog, other) }
  claim every other: Text {
    other == name or @texts.get(other) == (old @texts).get(other)
  }

  if not @catalog.families.has(name) { fail UnknownFamily { name } }
  @texts.swap_remove(name)
  @replace_families([copy name], Map())
}

// Returns how many of one part a day needs, or none if no rule names that part. This is much
// quicker than asking for the whole day's demand.
pub fn Plant.quantity_on(self, day: Day, part: Str) -> Int? {
  claim (result else 0) == @needed(:part(part), day, day)

  proof counts_give_demand(self, :part(part), day, day)
  spec true_counts = @true_counts(day, day)
  found = @bills.parts.sources_of(part)
  proof bill.total_of_sources(@bills.parts, part, found else [], true_counts)
  sources = try found
  prove every source in sources {
    (true_counts.get(source.slot) else 0) == @tally.true_count(day, day, source.slot)
  }

  if sources.size <= max_sources_to_count {
    return sources.sum(source => @tally.count_on(day, source.slot) * source.quantity)
  }

  counts = @tally.counts_between(day, day)
  sources.sum(source => Int(counts[source.slot]) * source.quantity)
}

pub fn Plant.demand_on(self, day: Day) -> Demand {
  claim @is_demand(result, day, day)

  @demand_between(day, day)
}

pub fn Plant.total_demand(self) -> Demand {
  claim @is_demand(result, Int.min_value(), Int.max_value())

  @demand_between(Int.min_value(), Int.max_value())
}

// Returns the demand from the first day to the last, including both.
pub fn Plant.demand_between(self, first: Day, last: Day) -> Demand {
  claim @is_demand(result, first, last)
  claim every _, quantity in result.parts { quantity > 0 },
    every _, cars in result.missing { cars > 0 }

  counts = @counts_between(first, last)
  Demand { parts: @bills.parts.quantities(counts), missing: @bills.missing.quantities(counts) }
}

// Counts some days' cars by slot. Either bill can then turn those counts into demand.
fn Plant.counts_between(self, first: Day, last: Day) -> List<u32> {
  spec exact = result.map(count => Int(count))
  claim every name: Text {
    @bills.parts.total(name, exact) == @needed(:part(name), first, last)
  }

  claim every name: Text {
    @bills.missing.total(name, exact) == @needed(:missing(name), first, last)
  }

  counts = @tally.counts_between(first, last)
  prove every name: Text {
    @bills.parts.total(name, @true_counts(first, last)) == @needed(:part(name), first, last)
      and @bills.missing.total(name, @true_counts(first, last))
        == @needed(:missing(name), first, last)
  } by {
    counts_give_demand(self, :part(name), first, last)
    counts_give_demand(self, :missing(name), first, last)
  }

  counts
}

// Describes each family, in order of name.
pub fn Plant.families(self) -> List<FamilyInfo> {
  infos = @catalog.families.map((name, family) => FamilyInfo {
    name,
    examined: @names_of(family.decision.examined),
    table_kind: if family.is_direct() { :direct } else { :hashed },
    evaluations: family.evaluations,
  })

  infos.sorted_by(info => info.name[..])
}

spec fn Plant.are_names_of(self, names: [Text], options: [OptionId]) -> Bool {
  every name: Text {
    names.has(name) == (@options.get(name) is some(option) and options.has(option))
  }
}

fn Plant.names_of(self, options: [OptionId]) -> List<Text> {
  claim @are_names_of(result, options)

  options.map(option => copy @options.key_at(option)).sorted()
}
