// Runs a Plant and the plain version through the same steps, and compares all that they report.
import demand { DayHasOrders, Demand, Need, Plant }
import random { Rng }
import ../reference/made_up { Range }
import ../reference/plain { Order, Schedule, Test }
import ./helpers { deliveries, evaluations, highest, lowest }

const first_range = Range { option_count: 150, part_count: 12 }
const day_count = 3

// Deliveries can come before the first order, or after the last.
const first_delivery_day = -1
const last_delivery_day = day_count + 1

// These are on both sides of each width at which a key is stored differently.
const widths: List<Size> = [0, 1, 3, 12, 13, 64, 65, 130]

// There are few orders and families, so that steps often name the same one.
type OrderNumber = Int where 0 <= it < 12
type FamilyNumber = Int where 0 <= it < 8
type PartNumber = Int where 0 <= it < 12
type Width = Int where 0 <= it < 8
type DayNumber = Int where 0 <= it < day_count
type DeliveryDay = Int where first_delivery_day <= it <= last_delivery_day

// A change to the plain version's rules.
type Revision =
  | nothing
  | rewrite(FamilyNumber, Width, Bool)
  | rewrite_two(FamilyNumber, FamilyNumber)
  | reverse_rules(FamilyNumber)
  | restore(FamilyNumber)
  | rename_family(FamilyNumber, FamilyNumber)
  | leave_out(FamilyNumber)
  | declare_option
  | declare_many_options

// There are three ways to tell the plant of a revision, and each is a step.
type Step =
  | add(OrderNumber, DayNumber)
  | add_near_twin(OrderNumber, OrderNumber)
  | move(OrderNumber, DayNumber)
  | remove(OrderNumber)
  | edit_changed_families(Revision)
  | edit_every_family(Revision)
  | replace_rules(Revision)
  | remove_family(FamilyNumber)
  | set_supply(PartNumber)
  | clear_supply(PartNumber)
  | close(DeliveryDay)
  | open(DeliveryDay)

type Steps = List<Step> where it.size <= 30

// The names of the options that a car has, and of those that it lacks.
type Combination = (List<Text>, List<Text>)

// The combinations that a family has been asked about since it was given these rules.
data Asked { rules: List<plain.Rule>, combinations: Set<Combination> = Set() }

type Both {
  plant: Plant,
  range: Range,
  rng: Rng,
  schedule: Schedule = Schedule {},
  asked: Map<Text, Asked> = Map(),
  first_rules: Map<Text, List<plain.Rule>> = Map(),
}

fn Both.empty(range: Range, seed: Int) -> Both {
  Both { plant: Plant.new(plain.options_text(range.option_count)), range, rng: random.new(seed) }
}

fn Both.new(seed: Int) -> Both {
  var both = Both.empty(first_range, seed)
  for number in 0..8 {
    both.apply(:edit_changed_families(:rewrite(number, number, number == 3)))
  }

  for number in 0..6 { both.apply(:add(number, number % day_count)) }
  for number in 0..6 { both.apply(:set_supply(number)) }
  both.first_rules = both.schedule.families
  both
}

fn Both.apply(edit self, step: Step) {
  match step {
    :add(number, day) => {
      take_rate = [0.02, 0.3, 0.9][number % 3]
      @add("car{number}", @range.order(edit @rng, day, take_rate))
    }
    :add_near_twin(number, other) => {
      var order = copy (@schedule.orders.get("car{other}") else return)
      option = @rng.below(@range.option_count)
      order.has_option[option] = not order.has_option[option]
      @add("car{number}", order)
    }
    :move(number, day) => @move("car{number}", day)
    :remove(number) => if @schedule.orders.swap_remove("car{number}") is none {
      expect @plant.remove_order("car{number}") fails :unknown_order(_)
    } else {
      @plant.remove_order("car{number}")
    }
    :edit_changed_families(revision) => {
      (earlier, option_count) = (@schedule.families, @range.option_count)
      @revise(revision)
      @edit_rules(
        @schedule.families.keys().filter(name => earlier.get(name) != @schedule.families[name]),
        @range.option_count > option_count,
      )
    }
    :edit_every_family(revision) => {
      option_count = @range.option_count
      @revise(revision)
      @edit_rules(@schedule.families.keys(), @range.option_count > option_count)
    }
    :replace_rules(revision) => {
      @revise(revision)
      @replace_rules(@shuffled_file())
    }
    :remove_family(number) => if @schedule.families.swap_remove("F{number}") is none {
      expect @plant.remove_family("F{number}") fails demand.UnknownFamily { .. }
    } else {
      @plant.remove_family("F{number}")
    }
    :set_supply(number) => @set_supply("P{number}")
    :clear_supply(number) => if @schedule.supplies.swap_remove("P{number}") is none {
      expect @plant.clear_supply("P{number}") fails :supply_not_set(_)
    } else {
      @plant.clear_supply("P{number}")
    }
    :close(day) => if @schedule.orders.any((_, order) => order.day == day) {
      expect @plant.close_day(day) fails DayHasOrders { day }
    } else {
      @plant.close_day(day)
      @schedule.closed.add(day)
    }
    :open(day) => {
      @plant.open_day(day)
      @schedule.closed.swap_remove(day)
    }
  }

  @note_new_rules()
}

// A family whose rules have changed is asked about just the cars that are scheduled now.
fn Both.note_new_rules(edit self) {
  @asked.retain((name, asked) => @schedule.families.get(name) == asked.rules)
  for name, rules in @schedule.families {
    if @asked.has(name) { continue }
    combinations = Set.of(@schedule.orders.map((_, order) => combination(order, rules)))
    @asked[name] = Asked { rules, combinations }
  }
}

fn Both.expect_same_evaluations(self) {
  expected = @asked.map((name, asked) => (copy name, asked.combinations.size)).sorted()
  expect evaluations(@plant) == expected
}

// Changes just the plain version's rules.
fn Both.revise(edit self, revision: Revision) {
  match revision {
    :nothing => {}
    :rewrite(number, width, has_else) => @rewrite(number, widths[width], has_else)
    :rewrite_two(a, b) => for number in [a, b] { @rewrite(number, 5, false) }
    // This keeps the keys and changes their answers, so it shows any answer that wasn't discarded.
    :reverse_rules(number) => if edit @schedule.families.get("F{number}") is some(rules) {
      rules.retain(rule => rule.test is not none)
      rules.reverse()
    }
    // The plant has seen this very text before, and mustn't take it for the present one.
    :restore(number) => @schedule.families["F{number}"] = @first_rules["F{number}"]
    :rename_family(from, to) => if @schedule.families.swap_remove("F{from}") is some(rules) {
      @schedule.families["F{to}"] = rules
    }
    :leave_out(number) => _ = @schedule.families.swap_remove("F{number}")
    :declare_option => @add_options(1)
    :declare_many_options => @add_options(450)
  }
}

fn Both.rewrite(edit self, number: Int, width: Size, has_else: Bool) {
  @schedule.families["F{number}"] = @range.family(edit @rng, width, has_else)
}

fn Both.add_options(edit self, count: Size) {
  @range.option_count += count
  for _, edit order in @schedule.orders { order.has_option.grow_to(@range.option_count, false) }
}

// Sends these families as an edit. That can't remove one, so those that have gone take a call each.
fn Both.edit_rules(edit self, names: [Text], has_new_options: Bool) {
  options = if has_new_options { plain.options_text(@range.option_count) } else { "" }
  families = names.map(name => plain.family_text(name, @schedule.families[name]))
  @plant.edit_rules(options + families.join(""))

  // `asked` still has the families from before the revision.
  for name in @asked.keys() {
    if not @schedule.families.has(name) { @plant.remove_family(name) }
  }
}

// The file is in a new order each time, so a new plant would number the options differently.
fn Both.shuffled_file(edit self) -> Text {
  var options = List.filled_by(@range.option_count, option => "O{option}")
  var families = @schedule.families.map((name, rules) => plain.family_text(name, rules))
  @rng.shuffle(edit options)
  @rng.shuffle(edit families)
  "options {options.join(", ")}\n{families.join("")}"
}

// Whatever the plant was told before, it has to agree with a new one that has the same orders.
fn Both.replace_rules(edit self, text: Str) {
  @plant.replace_rules(text)

  var fresh = Plant.new(text)
  for id, order in @schedule.orders {
    names = order.option_names()
    fresh.add_order(id, order.day, names)
  }

  for day in 0..day_count { expect @plant.demand_on(day) == fresh.demand_on(day) }
  expect @plant.total_demand() == fresh.total_demand() and @plant.gaps() == fresh.gaps()
}

fn Both.add(edit self, id: Str, order: Order) {
  names = order.option_names()
  if @schedule.orders.has(id) {
    expect @plant.add_order(id, order.day, names) fails :duplicate_order(_)
  } else if @schedule.closed.has(order.day) {
    expect @plant.add_order(id, order.day, names) fails :closed_day(_)
  } else {
    @plant.add_order(id, order.day, names)
    @schedule.orders[id] = order
    for _, edit asked in @asked { asked.combinations.add(combination(order, asked.rules)) }
  }
}

fn Both.move(edit self, id: Str, day: Int) {
  total = @plant.total_demand()
  total_of_days = @parts_day_by_day()
  families = @plant.families()
  if not @schedule.orders.has(id) {
    expect @plant.move_order(id, day) fails :unknown_order(_)
  } else if @schedule.closed.has(day) {
    expect @plant.move_order(id, day) fails :closed_day(_)
  } else {
    @schedule.orders[id].day = day
    @plant.move_order(id, day)
  }

  expect @plant.total_demand() == total and @parts_day_by_day() == total_of_days
  expect @plant.families() == families  // So no rule was evaluated.
}

// The deliveries come to about as much as the demand, so that some parts run short and some don't.
fn Both.set_supply(edit self, part: Str) {
  largest = (@plant.total_demand().parts.get(part) else 0) * 2 / 3 + 1
  supply = List.filled_by(@rng.below(6), _ => {
    (@rng.between(first_delivery_day, last_delivery_day), @rng.between(0, largest))
  })

  if @schedule.named_parts().has(part) {
    @plant.set_supply(part, deliveries(supply))
    @schedule.supplies[part] = supply
  } else {
    expect @plant.set_supply(part, deliveries(supply)) fails :unknown_part(_)
  }
}

fn Both.parts_day_by_day(self) -> Map<Text, Int> {
  var parts = Map<Text, Int>()
  for day in 0..day_count {
    for part, quantity in @plant.demand_on(day).parts { parts.get_or_insert(part, 0) += quantity }
  }

  parts
}

fn Both.expect_same_demand(self) {
  rules = @schedule.families.values().flat_map(rules => rules)
  named = Set.of(rules.flat_map(rule => rule.parts).map(((part, _)) => Int(part)))
  for day in 0..day_count {
    (parts, missing) = @schedule.demand(day, day)
    found = @plant.demand_on(day)
    expect found == Demand { parts, missing }
    expect found.parts.keys().is_sorted() and found.missing.keys().is_sorted()
    for number in 0..@range.part_count {
      expected = if named.has(number) { parts.get("P{number}") else 0 } else { none }
      expect @plant.quantity_on(day, "P{number}") == expected
    }
  }

  // The total over all days is kept apart from the days' own counts.
  for first in 0..2 {
    (parts, missing) = @schedule.demand(first, day_count)
    expect @plant.demand_between(first, day_count) == Demand { parts, missing }
  }
}

fn Both.expect_same_needs(self, first: Int, last: Int) {
  var expected = Map.of(@schedule.named_parts().keys(), part => (copy part, List<Need>()))
  for (day, id) in @schedule.queue() {
    if not first <= day <= last { continue }
    for part, quantity in @schedule.needs(id) { expected[part].push(Need { id, day, quantity }) }
  }

  totals = @plant.demand_between(first, last).parts
  for number in 0..@range.part_count {
    found = @plant.orders_needing("P{number}", first, last)
    expect found == expected.get("P{number}")
    expect (found else []).sum(need => need.quantity) == (totals.get("P{number}") else 0)
  }
}

fn Both.expect_same_shortages(self, first: Int, last: Int) {
  found = @plant.shortages(first, last)
  expect found.map(it => (it.first_day, copy it.part, it.largest_shortfall))
    == @schedule.shortages(first, last)
}

fn Both.expect_same_held_up(self, first: Int, last: Int) {
  found = @plant.held_up_orders(first, last)
  expect found.map(
    it => (
      copy it.id,
      it.day,
      it.lacking.map(lack => (copy lack.part, lack.quantity)),
      it.ready_day,
    )
  ) == @schedule.held_up().filter(it => first <= it.1 <= last)
}

fn Both.expect_same_closed_days(self, first: Int, last: Int) {
  var expected = List<Int>()
  for day in first..=last {
    if @schedule.closed.has(day) { expected.push(day) }
  }

  expect @plant.closed_days(first, last) == expected
  for id, order in @schedule.orders {
    expect @plant.day_of(id) == order.day and not expected.has(order.day)
  }
}

// These two rules have to hold whatever the plain version says.
fn expect_waiting_ends_shortages(take plant: Plant) {
  held_up = plant.held_up_orders(lowest, highest)
  expect held_up.is_empty() == plant.shortages(lowest, highest).is_empty()

  for order in held_up {
    if order.ready_day is some(day) {
      plant.move_order(order.id, day)
    } else {
      plant.remove_order(order.id)
    }
  }

  expect plant.shortages(lowest, highest).is_empty()
}

// Asks about all days, and about a range that may be empty or have no orders.
fn Both.expect_same_answers(edit self) {
  some_days = (@rng.between(-1, day_count), @rng.between(0, day_count + 1))
  for (first, last) in [(first_delivery_day, last_delivery_day), some_days] {
    @expect_same_needs(first, last)
    @expect_same_shortages(first, last)
    @expect_same_held_up(first, last)
    @expect_same_closed_days(first, last)
  }

  expect_waiting_ends_shortages(@plant)
}

fn options_in(test: Test) -> List<Size> {
  match test {
    :has(option) | :lacks(option) => [option]
    :both(a, b) | :either(a, b) => options_in(a) + options_in(b)
    :opposite(a) => options_in(a)
  }
}

fn combination(order: Order, rules: [plain.Rule]) -> Combination {
  options = Set.of(rules.filter_map(rule => rule.test).flat_map(options_in)).keys()
  fitted = options.filter(option => order.has_option[option]).map(option => "O{option}")
  absent = options.filter(option => not order.has_option[option]).map(option => "O{option}")
  (fitted.sorted(), absent.sorted())
}

fn Both.expect_same_gaps(self) {
  var expected = Map<(Text, List<Text>, List<Text>), List<Text>>()
  for name, rules in @schedule.families {
    for id in @schedule.orders.keys().sorted() {
      order = @schedule.orders[id]
      if order.rule_in(rules) is not none { continue }
      (fitted, absent) = combination(order, rules)
      expected.get_or_insert((name, fitted, absent), []).push(id)
    }
  }

  gaps = @plant.gaps()
  expect gaps.size == expected.size
  expect Map.of(gaps, gap => ((gap.family, gap.fitted, gap.absent), gap.orders)) == expected
  expect gaps.map(gap => (copy gap.family, copy gap.orders[0])).is_sorted()
}

fn Both.expect_same(edit self) {
  @expect_same_demand()
  @expect_same_answers()
  @expect_same_evaluations()
  @expect_same_gaps()
}

test "demand and gaps are those of evaluating every order separately" (seed: Int, steps: Steps) {
  var both = Both.new(seed)
  both.expect_same()
  for step in steps {
    both.apply(step)
    both.expect_same()
  }
}

test "a long run, in which the hash tables grow, agrees too" {
  var both = Both.new(each(1, 2))
  for number in 0..150 {
    both.add("extra{number}", both.range.order(edit both.rng, number % day_count, 0.1))
  }

  // No order has been removed yet, so every key that was evaluated is still in use.
  for info in both.plant.families() {
    rules = both.schedule.families[info.name]
    combinations = both.schedule.orders.map((_, order) => combination(order, rules))
    expect info.evaluations == Set.of(combinations).size
    expect info.table_kind == if info.examined.size <= 12 { :direct } else { :hashed }
  }

  for family in 0..8 {
    both.apply(:edit_every_family(:reverse_rules(family)))
    for _ in 0..10 {
      both.move("extra{both.rng.below(150)}", both.rng.below(day_count))
    }

    both.expect_same_demand()
  }

  both.expect_same_gaps()
}

// There are enough families to fill several groups, and enough cars to fill several batches.
test "a plant with many families of every shape agrees as it's changed" {
  set_time_limit(120s)

  wide_range = Range { option_count: 1100, part_count: 300 }
  var both = Both.empty(wide_range, each(1, 2))
  for round in 0..4 {
    for _ in 0..60 {
      number = both.rng.below(150)
      width = if number % 10 == 0 { both.rng.below(80) } else { both.rng.below(13) }
      var rules = wide_range.family(edit both.rng, width, number % 15 != 0)

      // Rules that come too late to match give a narrow family a wide field.
      if number % 15 == 0 and width <= 12 { rules = rules.repeat(both.rng.between(1, 12)) }
      both.schedule.families["F{number}"] = rules
    }

    both.apply(:edit_every_family(:nothing))
    both.apply(:remove_family(round))
    for _ in 0..30 { both.set_supply("P{both.rng.below(wide_range.part_count)}") }
    for _ in 0..250 {
      (id, day) = ("car{both.rng.below(100)}", both.rng.below(day_count))
      if not both.schedule.orders.has(id) {
        both.add(id, wide_range.order(edit both.rng, day, 0.3))
      } else if both.rng.chance(0.1) {
        both.schedule.orders.swap_remove(id)
        both.plant.remove_order(id)
      } else {
        both.schedule.orders[id].day = day
        both.plant.move_order(id, day)
      }
    }

    both.expect_same()
  }
}

// Families change between a lane, a loose field and none, and are removed and restored, while cars
// come and go. So nearly every field, lane, day and car number has had another owner.
test "a plant whose fields and car numbers are used again and again agrees" {
  set_time_limit(120s)

  var both = Both.new(each(1, 2, 3))
  for round in 0..25 {
    for _ in 0..30 {
      (number, day) = (both.rng.below(12), both.rng.below(day_count))
      both.apply(match both.rng.below(3) {
        0 => :add(number, day)
        1 => :move(number, day)
        else => :remove(number)
      })
    }

    family = both.rng.below(8)
    both.apply(match round % 5 {
      0 => :remove_family(family)
      1 => :edit_every_family(:restore(family))
      else => :edit_changed_families(:rewrite(family, both.rng.below(8), both.rng.chance(0.5)))
    })

    if round % 10 == 0 { both.apply(:edit_changed_families(:declare_many_options)) }
    both.apply(:set_supply(both.rng.below(12)))
    both.expect_same()
  }
}

test "a plant that's given one file after another agrees with a new plant each time" {
  set_time_limit(120s)

  var both = Both.new(each(1, 2, 3))
  both.apply(:close(last_delivery_day))
  for _ in 0..40 {
    (family, other, width) = (both.rng.below(8), both.rng.below(8), both.rng.below(8))
    both.apply(:replace_rules(match both.rng.below(6) {
      0 => :nothing
      1 => :rename_family(family, other)
      2 => :leave_out(family)
      3 => :rewrite(family, width, false)
      4 => :restore(family)
      else => :declare_option
    }))

    (number, day) = (both.rng.below(12), both.rng.below(day_count))
    both.apply(match both.rng.below(4) {
      0 | 1 => :add(number, day)
      2 => :remove(number)
      else => :edit_changed_families(:rewrite(other, width, true))
    })

    both.expect_same()
  }
}

// With so few orders, days are often empty, and so can be closed.
test "a plant whose days are closed and opened again and again agrees" {
  var both = Both.new(each(1, 2, 3))
  for number in 3..6 { both.apply(:remove(number)) }
  for _ in 0..100 {
    (number, day) = (both.rng.below(3), both.rng.below(day_count))
    any_day = both.rng.between(first_delivery_day, last_delivery_day)
    both.apply(match both.rng.below(8) {
      0 | 1 => :add(number, day)
      2 => :move(number, day)
      3 => :remove(number)
      4 => :set_supply(both.rng.below(12))
      5 => :open(any_day)
      else => :close(any_day)
    })

    both.expect_same()
  }
}

// Days are checked for shortages in runs. With one delivery that's late by a day, a part is short
// on just that day, which is tried at every place in a run and on both sides of its ends.
test "a shortage of one day is found on any of many days" {
  var plant = Plant.new("family F \{ else => 1 P }")
  for day in 0..200 { plant.add_order("car{day}", day, []) }

  for late in 0..200 {
    plant.set_supply("P", deliveries([(0, late), (late + 1, 200)]))
    expect plant.shortages(0, 200).map(it => (it.first_day, it.largest_shortfall)) == [(late, 1)]
    expect plant.held_up_orders(0, 200).map(it => (it.day, it.ready_day)) == [(late, late + 1)]
  }
}

test "shortages and held-up orders agree when most days have one car or none" {
  var both = Both.new(each(1, 2, 3))
  for number in 0..200 {
    both.add("extra{number}", both.range.order(edit both.rng, both.rng.below(300), 0.3))
  }

  for part, total in both.plant.total_demand().parts {
    supply = List.filled_by(10, at => (at * 30 - both.rng.below(40), total.ceil_div(10)))
    both.plant.set_supply(part, deliveries(supply))
    both.schedule.supplies[part] = supply
  }

  for (first, last) in [(-1, 300), (100, 250)] {
    both.expect_same_shortages(first, last)
    both.expect_same_held_up(first, last)
  }

  expect_waiting_ends_shortages(both.plant)
}
