// Calculates a car plant's daily demand for parts.
//
// Almost every car is unique, but each family of parts depends on only a few of its options. A
// Plant squeezes those options into a short key, and evaluates a family's rules once for each key.

pub module

part closed_days
part deliveries
part edits
part gaps
part held_up
part orders
part queue
part reclassify
part shortages
part proofs/demand
part proofs/gaps
part proofs/held_up
part proofs/queue
part proofs/shortages, proofs/waiting

import parallel
import scan
import ./answers { Answers }
import ./bill { Source }
import ./bills { Bills, Changes, car_weight, plans_weight }
import ./catalog { Catalog, Plan, plan_of }
import ./choices { Car, Choices }
import ./decision { Decision }
import ./family { Family }
import ./fittings { Fittings, TileKeys, tile_size }
import ./keys { OptionSet, is_key }
import ./layout { Field }
import ./meaning { Item, amount, examines, first_match, has_option }
import ./option_index { OptionIndex }
import ./ordering { is_distinct_by, is_ordered, is_rising, is_rising_by }
import ./rules { OptionId, Options, Rule, Rulebook, Texts }
import ./supply { Supply }
import ./tally { Tally }

// Days are numbered however the caller likes, as long as a later day has a higher number.
pub type Day = Int

// This is here, and not in deliveries.stet, so that `stet doc` shows its fields.
pub type Delivery = supply.Delivery

// Both Maps are in order of name, and leave out zeros.
pub data Demand {
  parts: Map<Text, Int>,    // How many of each part are needed.
  missing: Map<Text, Int>,  // How many cars have no valid part in each family.
}

type Order { day: Day, car: Car, options: ProofOnly<List<u32>> }

pub type Plant {
  options: Options = Map(),
  option_index: OptionIndex = OptionIndex.new(Map()),
  texts: Texts = Map(),
  catalog: Catalog = Catalog.new(),
  orders: Map<Text, Order> = Map(),
  fittings: Fittings = Fittings.new(),
  tally: Tally = Tally.new(),
  bills: Bills = Bills.new(),
  supplies: Map<Text, Supply> = Map(),  // A part that isn't here is unlimited.
  closed: Set<Day> = Set(),
}
  claim rules.are_numbered(@options), @option_index.is_for(@options), @catalog.is_arranged()
  // An edit skips a family whose text it already has, so the text mustn't outlive the family.
  claim every name, _ in @texts { @catalog.families.has(name) }
  // A car never has an option that was declared after it was ordered.
  claim every _, order in @orders {
    every option in order.options { option < @options.size }
  }
  claim every car: Int {
    @fittings.options.has(car) == (@tally.day_of(car) is not none)
  }
  // Each order has a car of its own, on its day.
  claim every _, order in @orders {
    @tally.day_of(order.car) == order.day and @fittings.options.get(order.car) == order.options
  }
  claim every car: Int {
    if @fittings.options.has(car) {
      any _, order in @orders { order.car == car }
    }
  }
  claim every id, order in @orders {
    every other_id, other in @orders { id == other_id or order.car != other.car }
  }
  // No order is ever on a closed day.
  claim every _, order in @orders { not @closed.has(order.day) }
  // The cars' records and the bills follow the families' present rules.
  claim are_classified(@catalog.plans(), @tally.choices, @fittings),
    @bills.are_for(@catalog.plans())

// Only these two methods evaluate rules. Each adds the key to its Family's list of those that have
// been evaluated, so that list is complete, and the claims about it cover every evaluation.
claim never uses Decision.choose except [Family.evaluate, Family.choose]

// How many of an item one car needs, going by the first rule that it meets in each family.
spec fn car_needs(item: Item, options: [u32], plans: [Plan]) -> Int {
  plans.sum(plan => amount(item, plan.name, plan.rules, first_match(plan.rules, options)))
}

spec fn Order.needs(self, item: Item, first: Day, last: Day, plans: [Plan]) -> Int {
  if first <= @day <= last { car_needs(item, @options, plans) } else { 0 }
}

// How many of an item some days need, if every order is evaluated separately.
spec fn Plant.needed(self, item: Item, first: Day, last: Day) -> Int {
  @orders.entry_list().sum(entry => entry.value.needs(item, first, last, @catalog.plans()))
}

spec fn Plant.is_demand(self, demand: Demand, first: Day, last: Day) -> Bool {
  every name: Text {
    (demand.parts.get(name) else 0) == @needed(:part(name), first, last)
      and (demand.missing.get(name) else 0) == @needed(:missing(name), first, last)
  }
}

// With more sources than this, it's quicker to count a whole day than to count each one's slot.
const max_sources_to_count = 64

// Returns how many of one part a day needs, or none if no rule names that part. This is much
// quicker than asking for the whole day's demand.
pub fn Plant.quantity_on(self, day: Day, part: Str) -> Int? {
  claim (result else 0) == @needed(:part(part), day, day)

  proof counts_give_demand(self, :part(part), day, day)
  spec true_counts = @true_counts(day, day)
  found = @bills.parts.sources_of(part)
  proof bill.total_of_sources(@bills.parts, part, found else [], true_counts)
  sources = try found
  prove every source in sources {
    (true_counts.get(source.slot) else 0) == @tally.true_count(day, day, source.slot)
  }

  if sources.size <= max_sources_to_count {
    return sources.sum(source => @tally.count_on(day, source.slot) * source.quantity)
  }

  counts = @tally.counts_between(day, day)
  sources.sum(source => Int(counts[source.slot]) * source.quantity)
}

pub fn Plant.demand_on(self, day: Day) -> Demand {
  claim @is_demand(result, day, day)

  @demand_between(day, day)
}

pub fn Plant.total_demand(self) -> Demand {
  claim @is_demand(result, Int.min_value(), Int.max_value())

  @demand_between(Int.min_value(), Int.max_value())
}

// Returns the demand from the first day to the last, including both.
pub fn Plant.demand_between(self, first: Day, last: Day) -> Demand {
  claim @is_demand(result, first, last)
  claim every _, quantity in result.parts { quantity > 0 },
    every _, cars in result.missing { cars > 0 }

  counts = @counts_between(first, last)
  Demand { parts: @bills.parts.quantities(counts), missing: @bills.missing.quantities(counts) }
}

// Counts some days' cars by slot. Either bill can then turn those counts into demand.
fn Plant.counts_between(self, first: Day, last: Day) -> List<u32> {
  spec exact = result.map(count => Int(count))
  claim every name: Text {
    @bills.parts.total(name, exact) == @needed(:part(name), first, last)
  }

  claim every name: Text {
    @bills.missing.total(name, exact) == @needed(:missing(name), first, last)
  }

  counts = @tally.counts_between(first, last)
  prove every name: Text {
    @bills.parts.total(name, @true_counts(first, last)) == @needed(:part(name), first, last)
      and @bills.missing.total(name, @true_counts(first, last))
        == @needed(:missing(name), first, last)
  } by {
    counts_give_demand(self, :part(name), first, last)
  }

  counts
}

pub type TableKind = direct | hashed

pub data FamilyInfo {
  name: Text,
  examined: List<Text>,  // The options that make up its key, in order of name.
  table_kind: TableKind,
  evaluations: Int,  // How often its rules have been evaluated since they last changed.
}

// Describes each family, in order of name.
pub fn Plant.families(self) -> List<FamilyInfo> {
  infos = @catalog.families.map((name, family) => FamilyInfo {
    name,
    examined: @names_of(family.decision.examined),
    table_kind: if family.is_direct() { :direct } else { :hashed },
    evaluations: family.evaluations,
  })

  infos.sorted_by(info => info.name[..])
}

spec fn Plant.are_names_of(self, names: [Text], options: [OptionId]) -> Bool {
  every name: Text {
    names.has(name) == (@options.get(name) is some(option) and options.has(option))
  }
}

fn Plant.names_of(self, options: [OptionId]) -> List<Text> {
  claim @are_names_of(result, options)

  options.map(option => copy @options.key_at(option)).sorted()
}
