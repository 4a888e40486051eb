part of bills

// The choice that a field counts in this slot. It's negative, or too large, for another's slot.
spec fn choice_for(field: Field, slot: Int) -> Int {
  offset = slot - field.first_slot
  if field.place is :loose(_) {
    offset
  } else if offset >= 0 and offset % lane_count == 0 {
    offset / lane_count
  } else {
    -1
  }
}

pub spec fn plan_weight(plan: Plan, item: Item, slot: Int) -> Int {
  choice = choice_for(plan.field, slot)
  if 0 <= choice < plan.choice_count { amount(item, plan.name, plan.rules, choice) } else { 0 }
}

pub spec fn plans_weight(plans: [Plan], item: Item, slot: Int) -> Int {
  plans.sum(plan => plan_weight(plan, item, slot))
}

pub spec fn fits(plan: Plan, fields: Layout) -> Bool {
  fields.has(plan.field) and plan.choice_count <= 1 << plan.field.bits
}

proof fn slot_of_plan(plan: Plan, fields: Layout, slot: Int) {
  require fits(plan, fields), 0 <= choice_for(plan.field, slot) < plan.choice_count
  claim 0 <= slot < fields.slot_total()
  claim fields.place_at(slot) == plan.field.place,
    fields.choice_at(slot) == choice_for(plan.field, slot)

  layout.slots_of_field(fields, plan.field)
  prove plan.field.slot_for(choice_for(plan.field, slot)) == slot
}

// Dropping one family's slots leaves the other families' lines.
pub proof fn drops_one_plan(
  earlier: Changes,
  changes: Changes,
  bills: Bills,
  plans: [Plan],
  at: Int,
  fields: Layout,
) {
  require earlier.lead_to(bills, plans),
    earlier.adds_nothing(),
    changes.adds_nothing(),
    0 <= at < plans.size
  require every plan in plans { fits(plan, fields) }
  require every i, plan in plans { i == at or plan.field.place != plans[at].field.place }
  require every slot: Slot {
    changes.dropped.has(slot)
      == (earlier.dropped.has(slot)
        or 0 <= choice_for(plans[at].field, slot) < plans[at].choice_count)
  }

  claim changes.lead_to(bills, plans.swap_removed(at))

  prove every item: Item {
    every slot: Slot {
      changes.weight(bills, item, slot) == plans_weight(plans.swap_removed(at), item, slot)
    }
  } by {
    if 0 <= choice_for(plans[at].field, slot) < plans[at].choice_count {
      slot_of_plan(plans[at], fields, slot)
      prove every plan in plans.swap_removed(at) { plan_weight(plan, item, slot) == 0 } by {
        if 0 <= choice_for(plan.field, slot) < plan.choice_count {
          slot_of_plan(plan, fields, slot)
        }
      }
    }
  }
}

// What the lines in a car's slots add up to.
pub spec fn car_weight(plans: [Plan], item: Item, car: Int, choices: Choices) -> Int {
  range_list(0, choices.layout.slot_total())
    .sum(slot => if choices.share(car, slot) == 1 { plans_weight(plans, item, slot) } else { 0 })
}

// A car is counted in one slot of each family, which has the lines for its choice.
pub proof fn weight_of_car(plans: [Plan], item: Item, car: Int, choices: Choices) {
  require every plan in plans {
    fits(plan, choices.layout) and 0 <= choices.choice(car, plan.field.place) < plan.choice_count
  }

  claim car_weight(plans, item, car, choices)
    == plans.sum(plan => amount(item, plan.name, plan.rules, choices.choice(car, plan.field.place)))
  decreases plans.size

  if plans.last() is some(last) {
    rest = plans[..plans.size - 1]
    weight_of_car(rest, item, car, choices)
    own = last.field.slot_for(choices.choice(car, last.field.place))
    slot_of_plan(last, choices.layout, own)
    slots = range_list(0, choices.layout.slot_total())

    prove every slot in slots {
      slot == own or choices.share(car, slot) == 0 or plan_weight(last, item, slot) == 0
    } by {
      if 0 <= choice_for(last.field, slot) < last.choice_count {
        slot_of_plan(last, choices.layout, slot)
      }
    }

    sum_differs_at(
      slots,
      own,
      slot => if choices.share(car, slot) == 1 { plans_weight(plans, item, slot) } else { 0 },
      slot => if choices.share(car, slot) == 1 { plans_weight(rest, item, slot) } else { 0 },
    )
  }
}

// A slot has the lines of just one family's choice.
pub proof fn weight_of_choice(plans: [Plan], at: Int, item: Item, choice: Int, fields: Layout) {
  require 0 <= at < plans.size and 0 <= choice < plans[at].choice_count
  require every plan in plans { fits(plan, fields) }
  require every i, plan in plans { i == at or plan.field.place != plans[at].field.place }
  claim 0 <= plans[at].field.slot_for(choice) < fields.slot_total()
  claim plans_weight(plans, item, plans[at].field.slot_for(choice))
    == amount(item, plans[at].name, plans[at].rules, choice)

  slot = plans[at].field.slot_for(choice)
  slot_of_plan(plans[at], fields, slot)
  prove every i, plan in plans { i == at or plan_weight(plan, item, slot) == 0 }
}
