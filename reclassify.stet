// Swaps families in the catalog, the tally and the bills, and classifies the scheduled cars in the
// new ones.
part of demand

// Says whether each family has a field, in which every car's record has the first rule it meets.
spec fn are_classified(plans: [Plan], choices: Choices, fittings: Fittings) -> Bool {
  every plan in plans { is_classified(plan, choices, fittings) }
}

spec fn is_classified(plan: Plan, choices: Choices, fittings: Fittings) -> Bool {
  bills.fits(plan, choices.layout)
    and choices.layout.taken.has(plan.field.place)
    and every car: Int {
      if fittings.options.get(car) is some(options) {
        0 <= car < choices.car_count
          and choices.choice(car, plan.field.place) == first_match(plan.rules, options)
          and first_match(plan.rules, options) < plan.choice_count
      }
    }
}

fn Plant.replace_families(edit self, dropped: [Text], added: Map<Text, List<Rule>>) {
  proved require every name in dropped { added.has(name) or not @texts.has(name) }
  claim @differs_only_in_rules(old self)
  claim identical(@options, old @options), identical(@texts, old @texts)
  claim every name: Text {
    if added.get(name) is some(rules) {
      @has_rules(name, rules)
    } else if dropped.has(name) {
      not @catalog.families.has(name)
    } else {
      @catalog.spares(old @catalog, name)
    }
  }

  var changes = @bills.no_changes(proof_only(@catalog.plans()))
  for at, name in dropped {
    // The bills are out of date until the end, and the changes make up the difference.
    invariant changes.lead_to(@bills, @catalog.plans()), changes.adds_nothing()

    // The families that are left are undisturbed, and no car has moved.
    invariant are_classified(@catalog.plans(), @tally.choices, @fittings),
      @tally.has_same_days(old @tally)
    invariant every other: Text {
      if dropped[..at].has(other) {
        not @catalog.families.has(other)
      } else {
        @catalog.spares(old @catalog, other)
      }
    }

    drop_family(name, edit @catalog, edit @tally, edit changes, @bills, @fittings)
  }

  spec middle = @catalog
  var compiled = compile(added)
  spec all = compiled
  for at, (name, decision) in take compiled {
    invariant changes.lead_to(@bills, @catalog.plans())
    invariant are_classified(@catalog.plans(), @tally.choices, @fittings),
      @tally.has_same_days(old @tally)
    invariant every other: Text { added.has(other) or @catalog.spares(middle, other) }
    invariant every i in 0..at { has_rules(@catalog, all[i].0, added[all[i].0]) }

    add_family(
      name,
      decision,
      added[name],
      edit @catalog,
      edit @tally,
      edit changes,
      @bills,
      @fittings,
    )
  }

  @bills.apply(changes, proof_only(@catalog.plans()))
  @catalog.arrange(@tally.blank_record())
}

spec fn has_rules(catalog: Catalog, name: Text, rules: [Rule]) -> Bool {
  catalog.families.get(name) is some(member) and identical(member.rules, rules)
}

// The widest fields go first, so that narrower ones fill the space that's left beside them.
fn compile(families: Map<Text, List<Rule>>) -> List<(Text, Decision)> {
  claim every pair in result { families.get(pair.0) is some(rules) and pair.1.is_for(rules) }
  claim every name, _ in families {
    any pair in result { pair.0 == name }
  }

  var compiled = List<(Text, Decision)>()
  for name, rules in families { compiled.push((name, Decision.new(rules))) }
  compiled.sort_by(((_, it)) => (-layout.bits_for(it.choice_count), -it.examined.size))
  compiled
}

fn drop_family(
  name: Text,
  edit catalog: Catalog,
  edit tally: Tally,
  edit changes: Changes,
  totals: Bills,
  fittings: Fittings,
) {
  proved require changes.lead_to(totals, catalog.plans()),
    changes.adds_nothing(),
    are_classified(catalog.plans(), tally.choices, fittings)
  claim changes.lead_to(totals, catalog.plans()),
    changes.adds_nothing(),
    are_classified(catalog.plans(), tally.choices, fittings)
  claim tally.has_same_days(old tally), not catalog.families.has(name)
  claim every other: Text { other == name or catalog.spares(old catalog, other) }

  spec plans = catalog.plans()
  spec at = catalog.position_of(name)
  removed = catalog.remove(name)
  changes.drop(removed)
  proof bills.drops_one_plan(old changes, changes, totals, plans, at, tally.choices.layout)
  tally.give_back(removed.field)
  prove every i, plan in plans { i == at or is_classified(plan, tally.choices, fittings) }
}

fn add_family(
  name: Text,
  take decision: Decision,
  rules: [Rule],
  edit catalog: Catalog,
  edit tally: Tally,
  edit changes: Changes,
  totals: Bills,
  fittings: Fittings,
) {
  proved require decision.is_for(rules)
  proved require every car: Int {
    if fittings.options.has(car) { tally.day_of(car) is not none }
  }

  proved require changes.lead_to(totals, catalog.plans()),
    are_classified(catalog.plans(), tally.choices, fittings)
  claim changes.lead_to(totals, catalog.plans()),
    are_classified(catalog.plans(), tally.choices, fittings)
  claim tally.has_same_days(old tally),
    has_rules(catalog, name, rules),
    not (old catalog).families.has(name)
  claim every other: Text { other == name or catalog.spares(old catalog, other) }

  spec plans = catalog.plans()
  field = tally.take_field(decision.choice_count)
  prove every plan in plans {
    is_classified(plan, tally.choices, fittings) and plan.field.place != field.place
  }

  var member = Family.new(decision, field, rules)
  tally.rewrite(field, member.classify_all(fittings, tally.car_count()))
  spec added = plan_of(name, member)
  prove every plan in plans { is_classified(plan, tally.choices, fittings) }
  prove is_classified(added, tally.choices, fittings)
  changes.add(name, member, rules)
  catalog.add(name, member)
}
