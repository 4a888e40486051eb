// Keeps the bills of parts and of missing parts in step with the families.
part proofs/bills

import bitset { BitSet }
import ./bill { Bill, Line, lines_weight }
import ./catalog { Plan }
import ./choices { Choices }
import ./family { Family }
import ./layout { Field, Layout, Slot, lane_count }
import ./meaning { Item, amount, quantity_in }
import ./rules { Rule, Usage }

// `missing` has a line for each family, in the slot for cars that match no rule.
pub type Bills { pub readonly parts: Bill = Bill.new(), pub readonly missing: Bill = Bill.new() }

pub spec fn Bills.weight(self, item: Item, slot: Int) -> Int {
  match item {
    :part(name) => @parts.weight(name, slot)
    :missing(name) => @missing.weight(name, slot)
  }
}

// Says whether the bills have just these families' lines.
pub spec fn Bills.are_for(self, plans: [Plan]) -> Bool {
  every item: Item {
    every slot: Slot { @weight(item, slot) == plans_weight(plans, item, slot) }
  }
}

pub fn Bills.new() -> Bills {
  claim result.are_for([])

  Bills {}
}

// The changes that an edit makes to the bills, which are all merged in at once.
pub type Changes {
  dropped: BitSet = BitSet.new(),
  pub readonly parts: List<Line> = [],
  pub readonly missing: List<Line> = [],
}

spec fn Changes.weight(self, bills: Bills, item: Item, slot: Int) -> Int {
  added = match item {
    :part(name) => lines_weight(@parts, name, slot)
    :missing(name) => lines_weight(@missing, name, slot)
  }

  added + if @dropped.has(slot) { 0 } else { bills.weight(item, slot) }
}

// Says whether these changes would leave the bills with just these families' lines.
pub spec fn Changes.lead_to(self, bills: Bills, plans: [Plan]) -> Bool {
  every item: Item {
    every slot: Slot {
      @weight(bills, item, slot) == plans_weight(plans, item, slot)
    }
  }
}

pub spec fn Changes.adds_nothing(self) -> Bool { @parts.is_empty() and @missing.is_empty() }

pub fn Bills.no_changes(self, plans: ProofOnly<List<Plan>>) -> Changes {
  proved require @are_for(plans)
  claim result.lead_to(self, plans), result.adds_nothing()

  Changes {}
}

// Drops a family's lines. That has to come before any are added, since its slots may be used again.
pub fn Changes.drop(edit self, member: Family) {
  claim @parts == old @parts, @missing == old @missing
  claim every slot: Slot {
    @dropped.has(slot)
      == ((old @dropped).has(slot)
        or 0 <= choice_for(member.field, slot) < member.decision.choice_count)
  }

  for choice in 0..member.decision.choice_count { @dropped.add(member.field.slot(u32(choice))) }
}

pub fn Changes.add(edit self, name: Text, member: Family, rules: [Rule]) {
  proved require identical(member.rules, rules)
  claim every bills: Bills {
    every item: Item {
      every slot: Slot {
        @weight(bills, item, slot)
          == (old self).weight(bills, item, slot)
            + plan_weight(catalog.plan_of(name, member), item, slot)
      }
    }
  }

  for choice, rule in rules {
    invariant every part: Text {
      every slot: Slot {
        lines_weight(@parts, part, slot)
          == lines_weight(old @parts, part, slot)
            + if 0 <= choice_for(member.field, slot) < choice {
              quantity_in(rules[choice_for(member.field, slot)].parts, part)
            } else {
              0
            }
      }
    }

    add_lines(rule.parts, member.field.slot(u32(choice)), edit @parts)
  }

  if member.decision.may_have_gaps() {
    @missing.push(Line { name, slot: member.field.slot(member.decision.no_match), quantity: 1 })
  }
}

fn add_lines(parts: [Usage], slot: Slot, edit lines: List<Line>) {
  claim every part: Text {
    every other: Slot {
      lines_weight(lines, part, other)
        == lines_weight(old lines, part, other)
          + if other == slot { quantity_in(parts, part) } else { 0 }
    }
  }

  for usage in parts {
    lines.push(Line { name: usage.part, slot, quantity: usage.quantity })
  }
}

pub fn Bills.apply(edit self, take changes: Changes, plans: ProofOnly<List<Plan>>) {
  proved require changes.lead_to(self, plans)
  claim @are_for(plans)

  @parts.replace(changes.dropped, take changes.parts)
  @missing.replace(changes.dropped, take changes.missing)
}
