part of layout

// Writing a group's value changes no other bits.
pub proof fn writes_one_group(group: Group, byte: u8, value: u8) {
  require value < 1 << group.bits
  claim group.value_in(group.with_value(byte, value)) == value
  claim every used in 0..9 {
    if group.shift + group.bits <= used and byte < 1 << used {
      group.with_value(byte, value) < 1 << used
    }
  }
}

pub proof fn spares_other_group(group: Group, other: Group, byte: u8, value: u8) {
  require value < 1 << group.bits
  require other.shift + other.bits <= group.shift or group.shift + group.bits <= other.shift
  claim other.value_in(group.with_value(byte, value)) == other.value_in(byte)
}

pub proof fn writes_one_loose(loose: Loose, word: u64, value: Choice, used: Int) {
  require value < 1 << loose.bits, loose.shift + loose.bits <= used <= 64, word < 1 << used
  claim loose.value_in(loose.with_value(word, value)) == value
  claim loose.with_value(word, value) < 1 << used
}

pub proof fn spares_other_loose(loose: Loose, other: Loose, word: u64, value: Choice) {
  require value < 1 << loose.bits, loose.shift + loose.bits <= 64, other.shift + other.bits <= 64
  require other.shift + other.bits <= loose.shift or loose.shift + loose.bits <= other.shift
  claim other.value_in(loose.with_value(word, value)) == other.value_in(word)
}

spec fn is_row_of(row: Row, at: Int, groups: [Group], loose: [Loose]) -> Bool {
  match row {
    :group(number, choice) => number < groups.size
      and choice < 1 << groups[number].bits
      and groups[number].first_slot == (at - choice) * lane_count
    :loose(number) => number < loose.size
      and 0 <= at * lane_count - loose[number].first_slot < 1 << loose[number].bits
  }
}

spec fn has_rows(rows: [Row], number: Int, group: Group) -> Bool {
  first = group.first_slot / lane_count
  first + (1 << group.bits) <= rows.size and every at in first..first + (1 << group.bits) {
    rows[at] is :group(owner, _) and owner == number
  }
}

spec fn has_loose_rows(rows: [Row], number: Int, loose: Loose) -> Bool {
  first = loose.first_slot / lane_count
  end = first + (1 << loose.bits) / lane_count
  loose.first_slot % lane_count == 0
    and end <= rows.size
    and every at in first..end { rows[at] is :loose(owner) and owner == number }
}

spec fn has_grown(used_bits: [Size], earlier: [Size]) -> Bool {
  earlier.size <= used_bits.size <= earlier.size + 1
    and every at, used in earlier { used <= used_bits[at] }
}

// A field's slots are just those that count its values.
pub proof fn slots_of_field(layout: Layout, field: Field) {
  require layout.has(field)
  claim every choice in 0..1 << field.bits {
    slot = field.slot_for(choice)
    0 <= slot < layout.slot_total()
      and layout.place_at(slot) == field.place
      and layout.choice_at(slot) == choice
  }

  claim every slot in 0..layout.slot_total() {
    if layout.place_at(slot) == field.place {
      0 <= layout.choice_at(slot) < 1 << field.bits
        and field.slot_for(layout.choice_at(slot)) == slot
    }
  }
}
