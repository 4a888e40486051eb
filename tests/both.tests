// Makes each change to a Plant and to the plain version, and checks that they refuse the same ones.
import demand { DayHasOrders, Plant }
import random { Rng }
import ../reference/made_up { Range }
import ../reference/plain { Order, Schedule, Test }
import ./helpers { deliveries }

const first_range = Range { option_count: 150, part_count: 12 }
pub const day_count = 3

// Deliveries can come before the first order, or after the last.
pub const first_delivery_day = -1
pub const last_delivery_day = day_count + 1

// These are on both sides of each width at which a key is stored differently.
const widths: List<Size> = [0, 1, 3, 12, 13, 64, 65, 130]

// There are few orders and families, so that steps often name the same one.
type OrderNumber = Int where 0 <= it < 12
type FamilyNumber = Int where 0 <= it < 8
type PartNumber = Int where 0 <= it < 12
type Width = Int where 0 <= it < 8
type DayNumber = Int where 0 <= it < day_count
type DeliveryDay = Int where first_delivery_day <= it <= last_delivery_day

// A change to the plain version's rules.
pub type Revision =
  | nothing
  | rewrite(FamilyNumber, Width, Bool)
  | rewrite_two(FamilyNumber, FamilyNumber)
  | reverse_rules(FamilyNumber)
  | restore(FamilyNumber)
  | rename_family(FamilyNumber, FamilyNumber)
  | leave_out(FamilyNumber)
  | declare_option
  | declare_many_options

// There are three ways to tell the plant of a revision, and each is a step.
pub type Step =
  | add(OrderNumber, DayNumber)
  | add_near_twin(OrderNumber, OrderNumber)
  | move(OrderNumber, DayNumber)
  | remove(OrderNumber)
  | edit_changed_families(Revision)
  | edit_every_family(Revision)
  | replace_rules(Revision)
  | remove_family(FamilyNumber)
  | set_supply(PartNumber)
  | clear_supply(PartNumber)
  | close(DeliveryDay)
  | open(DeliveryDay)

// The names of the options that a car has, and of those that it lacks.
pub type Combination = (List<Text>, List<Text>)

// The combinations that a family has been asked about since it was given these rules.
pub data Asked { rules: List<plain.Rule>, combinations: Set<Combination> = Set() }

pub data Both {
  plant: Plant,
  range: Range,
  rng: Rng,
  schedule: Schedule = Schedule {},
  asked: Map<Text, Asked> = Map(),
  first_rules: Map<Text, List<plain.Rule>> = Map(),
}

pub fn Both.empty(range: Range, seed: Int) -> Both {
  Both { plant: Plant.new(plain.options_text(range.option_count)), range, rng: random.new(seed) }
}

pub fn Both.new(seed: Int) -> Both {
  var both = Both.empty(first_range, seed)
  for number in 0..8 {
    both.apply(:edit_changed_families(:rewrite(number, number, number == 3)))
  }

  for number in 0..6 { both.apply(:add(number, number % day_count)) }
  for number in 0..6 { both.apply(:set_supply(number)) }
  both.first_rules = both.schedule.families
  both
}

pub fn Both.apply(edit self, step: Step) {
  match step {
    :add(number, day) => {
      take_rate = [0.02, 0.3, 0.9][number % 3]
      @add("car{number}", @range.order(edit @rng, day, take_rate))
    }
    :add_near_twin(number, other) => {
      var order = copy (@schedule.orders.get("car{other}") else return)
      option = @rng.below(@range.option_count)
      order.has_option[option] = not order.has_option[option]
      @add("car{number}", order)
    }
    :move(number, day) => @move("car{number}", day)
    :remove(number) => if @schedule.orders.swap_remove("car{number}") is none {
      expect @plant.remove_order("car{number}") fails :unknown_order(_)
    } else {
      @plant.remove_order("car{number}")
    }
    :edit_changed_families(revision) => {
      (earlier, option_count) = (@schedule.families, @range.option_count)
      @revise(revision)
      @edit_rules(
        @schedule.families.keys().filter(name => earlier.get(name) != @schedule.families[name]),
        @range.option_count > option_count,
      )
    }
    :edit_every_family(revision) => {
      option_count = @range.option_count
      @revise(revision)
      @edit_rules(@schedule.families.keys(), @range.option_count > option_count)
    }
    :replace_rules(revision) => {
      @revise(revision)
      @replace_rules(@shuffled_file())
    }
    :remove_family(number) => if @schedule.families.swap_remove("F{number}") is none {
      expect @plant.remove_family("F{number}") fails demand.UnknownFamily { .. }
    } else {
      @plant.remove_family("F{number}")
    }
    :set_supply(number) => @set_supply("P{number}")
    :clear_supply(number) => if @schedule.supplies.swap_remove("P{number}") is none {
      expect @plant.clear_supply("P{number}") fails :supply_not_set(_)
    } else {
      @plant.clear_supply("P{number}")
    }
    :close(day) => if @schedule.orders.any((_, order) => order.day == day) {
      expect @plant.close_day(day) fails DayHasOrders { day }
    } else {
      @plant.close_day(day)
      @schedule.closed.add(day)
    }
    :open(day) => {
      @plant.open_day(day)
      @schedule.closed.swap_remove(day)
    }
  }

  @note_new_rules()
}

// A family whose rules have changed is asked about just the cars that are scheduled now.
fn Both.note_new_rules(edit self) {
  @asked.retain((name, asked) => @schedule.families.get(name) == asked.rules)
  for name, rules in @schedule.families {
    if @asked.has(name) { continue }
    combinations = Set.of(@schedule.orders.map((_, order) => combination(order, rules)))
    @asked[name] = Asked { rules, combinations }
  }
}

// Changes just the plain version's rules.
fn Both.revise(edit self, revision: Revision) {
  match revision {
    :nothing => {}
    :rewrite(number, width, has_else) => @rewrite(number, widths[width], has_else)
    :rewrite_two(a, b) => for number in [a, b] { @rewrite(number, 5, false) }
    // This keeps the keys and changes their answers, so it shows any answer that wasn't discarded.
    :reverse_rules(number) => if edit @schedule.families.get("F{number}") is some(rules) {
      rules.retain(rule => rule.test is not none)
      rules.reverse()
    }
    // The plant has seen this very text before, and mustn't take it for the present one.
    :restore(number) => @schedule.families["F{number}"] = @first_rules["F{number}"]
    :rename_family(from, to) => if @schedule.families.swap_remove("F{from}") is some(rules) {
      @schedule.families["F{to}"] = rules
    }
    :leave_out(number) => _ = @schedule.families.swap_remove("F{number}")
    :declare_option => @add_options(1)
    :declare_many_options => @add_options(450)
  }
}

fn Both.rewrite(edit self, number: Int, width: Size, has_else: Bool) {
  @schedule.families["F{number}"] = @range.family(edit @rng, width, has_else)
}

fn Both.add_options(edit self, count: Size) {
  @range.option_count += count
  for _, edit order in @schedule.orders { order.has_option.grow_to(@range.option_count, false) }
}

// Sends these families as an edit. That can't remove one, so those that have gone take a call each.
fn Both.edit_rules(edit self, names: [Text], has_new_options: Bool) {
  options = if has_new_options { plain.options_text(@range.option_count) } else { "" }
  families = names.map(name => plain.family_text(name, @schedule.families[name]))
  @plant.edit_rules(options + families.join(""))

  // `asked` still has the families from before the revision.
  for name in @asked.keys() {
    if not @schedule.families.has(name) { @plant.remove_family(name) }
  }
}

// The file is in a new order each time, so a new plant would number the options differently.
fn Both.shuffled_file(edit self) -> Text {
  var options = List.filled_by(@range.option_count, option => "O{option}")
  var families = @schedule.families.map((name, rules) => plain.family_text(name, rules))
  @rng.shuffle(edit options)
  @rng.shuffle(edit families)
  "options {options.join(", ")}\n{families.join("")}"
}

// Whatever the plant was told before, it has to agree with a new one that has the same orders.
fn Both.replace_rules(edit self, text: Str) {
  @plant.replace_rules(text)

  var fresh = Plant.new(text)
  for id, order in @schedule.orders {
    names = order.option_names()
    fresh.add_order(id, order.day, names)
  }

  for day in 0..day_count { expect @plant.demand_on(day) == fresh.demand_on(day) }
  expect @plant.total_demand() == fresh.total_demand() and @plant.gaps() == fresh.gaps()
}

pub fn Both.add(edit self, id: Str, order: Order) {
  names = order.option_names()
  if @schedule.orders.has(id) {
    expect @plant.add_order(id, order.day, names) fails :duplicate_order(_)
  } else if @schedule.closed.has(order.day) {
    expect @plant.add_order(id, order.day, names) fails :closed_day(_)
  } else {
    @plant.add_order(id, order.day, names)
    @schedule.orders[id] = order
    for _, edit asked in @asked { asked.combinations.add(combination(order, asked.rules)) }
  }
}

pub fn Both.move(edit self, id: Str, day: Int) {
  total = @plant.total_demand()
  total_of_days = @parts_day_by_day()
  families = @plant.families()
  if not @schedule.orders.has(id) {
    expect @plant.move_order(id, day) fails :unknown_order(_)
  } else if @schedule.closed.has(day) {
    expect @plant.move_order(id, day) fails :closed_day(_)
  } else {
    @schedule.orders[id].day = day
    @plant.move_order(id, day)
  }

  expect @plant.total_demand() == total and @parts_day_by_day() == total_of_days
  expect @plant.families() == families  // So no rule was evaluated.
}

// The deliveries come to about as much as the demand, so that some parts run short and some don't.
pub fn Both.set_supply(edit self, part: Str) {
  largest = (@plant.total_demand().parts.get(part) else 0) * 2 / 3 + 1
  supply = List.filled_by(@rng.below(6), _ => {
    (@rng.between(first_delivery_day, last_delivery_day), @rng.between(0, largest))
  })

  if @schedule.named_parts().has(part) {
    @plant.set_supply(part, deliveries(supply))
    @schedule.supplies[part] = supply
  } else {
    expect @plant.set_supply(part, deliveries(supply)) fails :unknown_part(_)
  }
}

fn Both.parts_day_by_day(self) -> Map<Text, Int> {
  var parts = Map<Text, Int>()
  for day in 0..day_count {
    for part, quantity in @plant.demand_on(day).parts { parts.get_or_insert(part, 0) += quantity }
  }

  parts
}

fn options_in(test: Test) -> List<Size> {
  match test {
    :has(option) | :lacks(option) => [option]
    :both(a, b) | :either(a, b) => options_in(a) + options_in(b)
    :opposite(a) => options_in(a)
  }
}

pub fn combination(order: Order, rules: [plain.Rule]) -> Combination {
  options = Set.of(rules.filter_map(rule => rule.test).flat_map(options_in)).keys()
  fitted = options.filter(option => order.has_option[option]).map(option => "O{option}")
  absent = options.filter(option => not order.has_option[option]).map(option => "O{option}")
  (fitted.sorted(), absent.sorted())
}
