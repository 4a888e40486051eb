part of bill

spec fn weight_in(sources: [Source], names: [Text], name: Text, slot: Int) -> Int {
  sources.sum(
    source => if source.name < names.size and names[source.name] == name and source.slot == slot {
      Int(source.quantity)
    } else {
      0
    }
  )
}

pub spec fn slot_weight(sources: [Source], slot: Int) -> Int {
  sources.sum(source => if source.slot == slot { Int(source.quantity) } else { 0 })
}

spec fn is_falling(lines: [Line]) -> Bool { is_ordered(lines, (a, b) => a.name >= b.name) }

spec fn Bill.is_before(self, lines: [Line]) -> Bool {
  every name in @names {
    every line in lines { name < line.name }
  }
}

// Says whether this has the old bill's first names, and all the lines but those that are left.
spec fn Bill.has_merged(
  self,
  was: Bill,
  count: Int,
  dropped: BitSet,
  lines: [Line],
  left: [Line],
) -> Bool {
  0 <= count <= was.names.size and every name: Text {
    every slot: Slot {
      @weight(name, slot) + lines_weight(left, name, slot)
        == lines_weight(lines, name, slot)
          + if (count == was.names.size or name < was.names[count]) and not dropped.has(slot) {
            was.weight(name, slot)
          } else {
            0
          }
    }
  }
}

spec fn has_more_for(sources: [Source], earlier: [Source], name: u32) -> Bool {
  earlier.is_prefix_of(sources)
    and every at in earlier.size..sources.size { sources[at].name == name }
}

spec fn is_moved(name: Text, earlier: [Line], lines: [Line], moved: [Source]) -> Bool {
  every other: Text {
    every slot: Slot {
      lines_weight(earlier, other, slot)
        == lines_weight(lines, other, slot)
          + if other == name { slot_weight(moved, slot) } else { 0 }
    }
  }
}

proof fn one_more_name(
  earlier: [Source],
  sources: [Source],
  earlier_names: [Text],
  names: [Text],
  name: Text,
  slot: Int,
) {
  require earlier.is_prefix_of(sources),
    earlier_names.is_prefix_of(names),
    names.size == earlier_names.size + 1
  require every source in earlier { source.name < earlier_names.size }
  require every at in earlier.size..sources.size { sources[at].name == earlier_names.size }
  claim weight_in(sources, names, name, slot)
    == weight_in(earlier, earlier_names, name, slot)
      + if name == names[earlier_names.size] {
        slot_weight(sources[earlier.size..], slot)
      } else {
        0
      }
}

proof fn weight_of_name(bill: Bill, position: Size) {
  require position < bill.names.size
  claim every slot: Slot {
    bill.weight(bill.names[position], slot)
      == slot_weight(bill.sources[bill.starts[position]..bill.starts[position + 1]], slot)
  } by {
    weight_is_in_range(bill, position, slot)
  }
}

proof fn weight_is_in_range(bill: Bill, position: Size, slot: Int) {
  require position < bill.names.size
  claim bill.weight(bill.names[position], slot)
    == slot_weight(bill.sources[bill.starts[position]..bill.starts[position + 1]], slot)

  start = bill.starts[position]
  end = bill.starts[position + 1]
  name = bill.names[position]

  prove weight_in(bill.sources[..start], bill.names, name, slot) == 0
  prove weight_in(bill.sources[end..], bill.names, name, slot) == 0
}

proof fn total_of_name(bill: Bill, name: Text, counts: [Int]) {
  claim bill.names.has(name) or bill.total(name, counts) == 0
  claim every position, own in bill.names {
    if own == name {
      bill.total(name, counts)
        == sources_total(bill.sources[bill.starts[position]..bill.starts[position + 1]], counts)
    }
  }

  if bill.names.find(name) is some(position) {
    sources = bill.sources[bill.starts[position]..bill.starts[position + 1]]
    prove every slot in 0..counts.size {
      bill.weight(name, slot) == slot_weight(sources, slot)
    } by {
      weight_is_in_range(bill, position, slot)
    }

    total_by_slots(sources, counts)
  } else {
    prove every slot in 0..counts.size { bill.weight(name, slot) == 0 }
  }
}

proof fn total_by_slots(sources: [Source], counts: [Int]) {
  claim sources_total(sources, counts)
    == range_list(0, counts.size).sum(slot => counts[slot] * slot_weight(sources, slot))
  decreases sources.size

  if sources.last() is some(last) {
    rest = sources[..sources.size - 1]
    total_by_slots(rest, counts)
    prove every slot in 0..counts.size {
      slot_weight(sources, slot)
        == slot_weight(rest, slot) + if last.slot == slot { Int(last.quantity) } else { 0 }
    }

    if last.slot < counts.size {
      sum_differs_at(
        range_list(0, counts.size),
        last.slot,
        slot => counts[slot] * slot_weight(sources, slot),
        slot => counts[slot] * slot_weight(rest, slot),
      )
    }
  }
}

pub proof fn total_of_sources(bill: Bill, name: Text, sources: [Source], counts: [Int]) {
  require bill.has_sources(name, sources), counts.size <= 1 << 32
  claim bill.total(name, counts) == sources_total(sources, counts)

  total_by_slots(sources, counts)
}
