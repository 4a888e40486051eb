part of choices

// Says whether a byte differs from what it was only in having this value in this group.
spec fn is_written(layout: Layout, number: Int, was: u8, byte: u8, value: Int) -> Bool {
  require 0 <= number < layout.groups.size

  stripe = layout.groups[number].stripe
  byte < 1 << layout.stripe_bits[stripe] and every at, group in layout.groups {
    if group.stripe == stripe {
      group.value_in(byte) == if at == number { value } else { Int(group.value_in(was)) }
    }
  }
}

proof fn writes_byte(fields: Layout, number: Int, was: u8, value: u8) {
  require 0 <= number < fields.groups.size
  require value < fields.groups[number].height,
    was < 1 << fields.stripe_bits[fields.groups[number].stripe]
  claim is_written(fields, number, was, fields.groups[number].with_value(was, value), value)

  written = fields.groups[number]
  layout.writes_one_group(written, was, value)
  prove every at, group in fields.groups {
    if group.stripe == written.stripe and at != number {
      group.value_in(written.with_value(was, value)) == group.value_in(was)
    }
  } by {
    layout.spares_other_group(written, group, was, value)
  }
}

proof fn group_shares(choices: Choices, number: Int, cars: [Car]) {
  require 0 <= number < choices.layout.groups.size, every car in cars { car < choices.car_count }
  claim every slot in 0..choices.layout.slot_total() {
    group = choices.layout.groups[number]
    cars_in_group(group, choices.stripes[group.stripe], cars, slot)
      == if choices.layout.rows[slot / lane_count] is :group(owner, _) and owner == number {
        choices.shares(cars, slot)
      } else {
        0
      }
  }
}

proof fn loose_shares(choices: Choices, number: Int, cars: [Car]) {
  require 0 <= number < choices.layout.loose.size, every car in cars { car < choices.car_count }
  claim every slot in 0..choices.layout.slot_total() {
    loose = choices.layout.loose[number]
    cars_in_loose(loose, choices.columns[loose.column], cars, slot)
      == if choices.layout.rows[slot / lane_count] is :loose(owner) and owner == number {
        choices.shares(cars, slot)
      } else {
        0
      }
  }
}

spec fn is_blank_from(marks: Marks, start: Int) -> Bool {
  every at, lanes in marks {
    if at >= start {
      every byte in lanes { byte == 0 }
    }
  }
}

// This is 1 if the car has this value in one of a group's lanes, and otherwise 0.
spec fn has_value(group: Group, cells: [Lanes], car: Car, k: Int, value: Int) -> Int {
  Int(car < cells.size and 0 <= k < lane_count and group.value_in(cells[car][k]) == value)
}

spec fn cars_with(group: Group, cells: [Lanes], cars: [Car], k: Int, value: Int) -> Int {
  cars.sum(car => has_value(group, cells, car, k, value))
}

spec fn cars_in_group(group: Group, cells: [Lanes], cars: [Car], slot: Int) -> Int {
  cars_with(
    group,
    cells,
    cars,
    slot % lane_count,
    slot / lane_count - group.first_slot / lane_count,
  )
}

proof fn marks_add_up(
  marks: [Lanes],
  group: Group,
  cells: [Lanes],
  added: [Car],
  removed: [Car],
  k: Size,
  eighth: Size,
  bit: Size,
) {
  require added.size + removed.size <= marks.size,
    k < lane_count,
    bit < 8,
    eighth < group.mark_tables.size
  require every at, car in added {
    car < cells.size
      and marks[at][k] == group.mark_tables[eighth][window_of(cells[car][k], group.shift)]
  }

  require every at, car in removed {
    car < cells.size
      and marks[added.size + at][k]
        == ~group.mark_tables[eighth][window_of(cells[car][k], group.shift)]
  }

  require every at in added.size + removed.size..marks.size { marks[at][k] == 0 }
  claim marks.sum(lanes => bit_of(lanes[k], bit)) - removed.size
    == cars_with(group, cells, added, k, eighth * 8 + bit)
      - cars_with(group, cells, removed, k, eighth * 8 + bit)
  decreases marks.size

  if marks.size > 0 {
    last = marks.size - 1
    if last >= added.size + removed.size {
      marks_add_up(marks[..last], group, cells, added, removed, k, eighth, bit)
    } else if removed.size > 0 {
      mark_is_value(group, eighth, cells[removed[removed.size - 1]][k], bit)
      marks_add_up(marks[..last], group, cells, added, removed[..removed.size - 1], k, eighth, bit)
    } else {
      mark_is_value(group, eighth, cells[added[last]][k], bit)
      marks_add_up(marks[..last], group, cells, added[..last], removed, k, eighth, bit)
    }
  }
}

proof fn mark_is_value(group: Group, eighth: Size, byte: u8, bit: Int) {
  require 0 <= bit < 8, eighth < group.mark_tables.size
  claim bit_of(group.mark_tables[eighth][window_of(byte, group.shift)], bit)
    == Int(group.value_in(byte) == eighth * 8 + bit)
  claim bit_of(~group.mark_tables[eighth][window_of(byte, group.shift)], bit)
    == 1 - Int(group.value_in(byte) == eighth * 8 + bit)

  marks = layout.mark_for(window_of(byte, group.shift), group.shift, group.bits, eighth)
  prove bit_of(marks, bit) == Int(group.value_in(byte) == eighth * 8 + bit) by bits
}

spec fn window_of(byte: u8, shift: Shift) -> u8 {
  claim result < lane_count

  if window_start(shift) == 0 { byte & 63 } else { byte >> 2 }
}

spec fn cars_in_loose(loose: Loose, words: [u64], cars: [Car], slot: Int) -> Int {
  cars.sum(car => Int(car < words.size and loose.value_in(words[car]) == slot - loose.first_slot))
}
