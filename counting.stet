// Counts a batch of cars by slot, 64 fields at a time.
part of choices

// Gives the counts of this many cars the slots of any new fields, in which every car has a zero.
pub fn Choices.extend_counts(self, edit counts: List<u32>, cars: u32) {
  require counts.size <= @slot_count()
  claim counts.size == @slot_count()
  claim every slot, count in counts {
    count
      == if slot < old counts.size {
        (old counts)[slot]
      } else if @layout.choice_at(slot) == 0 {
        cars
      } else {
        0
      }
  }

  counts.reserve_exact(@slot_count() - counts.size)
  for slot in counts.size..@slot_count() {
    counts.push(if @layout.choice_of(slot) == 0 { cars } else { 0 })
  }
}

// Returns how many of these cars are counted in a slot.
pub fn Choices.count_in(self, slot: Slot, cars: [Car]) -> Int {
  proved require every car in cars { car < @car_count }
  claim result == @shares(cars, slot), slot < @layout.slot_total()

  match @layout.rows[slot / lane_count] {
    :group(number, choice) => {
      group = @layout.groups[number]
      cells = @stripes[group.stripe]
      cars.sum(car => Int(group.value_in(cells[car][slot % lane_count]) == choice))
    }
    :loose(number) => {
      loose = @layout.loose[number]
      words = @columns[loose.column]
      cars.sum(car => Int(loose.value_in(words[car]) == slot - loose.first_slot))
    }
  }
}

// Adds some cars to the counts in their slots, and takes others out.
pub simd fn Choices.count(self, added: [Car], removed: [Car], edit counts: [u32]) {
  require added.size + removed.size <= max_batch, counts.size == @slot_count()
  proved require every car in added { car < @car_count }, every car in removed { car < @car_count }
  claim every slot, count in counts {
    count == (old counts)[slot] + @shares(added, slot) - @shares(removed, slot)
  }

  for words in @columns { prefetch(words, added, removed) }

  var marks = [[u8(0); lane_count]; max_batch]
  for number, group in @layout.groups {
    invariant every slot, count in counts {
      count
        == (old counts)[slot]
          + if @layout.rows[slot / lane_count] is :group(owner, _) and owner < number {
            @shares(added, slot) - @shares(removed, slot)
          } else {
            0
          }
    }

    // Records are seldom in the cache, so each stripe is asked for while the one before is counted.
    if group.shift == 0 and @stripes.get(group.stripe + 1) is some(next) {
      prefetch(next, added, removed)
    }

    proof group_shares(self, number, added)
    proof group_shares(self, number, removed)
    count_group(group, @stripes[group.stripe], added, removed, edit marks, edit counts)
  }

  for number, loose in @layout.loose {
    invariant every slot, count in counts {
      count
        == (old counts)[slot]
          + if @layout.rows[slot / lane_count] is :loose(owner) and owner >= number {
            0
          } else {
            @shares(added, slot) - @shares(removed, slot)
          }
    }

    proof loose_shares(self, number, added)
    proof loose_shares(self, number, removed)
    count_loose(loose, @columns[loose.column], added, removed, edit counts)
  }
}

inline fn prefetch<T: Plain>(items: [T], added: [Car], removed: [Car]) {
  for car in added { items.prefetch(car) }
  for car in removed { items.prefetch(car) }
}

type Marks = [Lanes; max_batch]

inline fn count_group(
  group: Group,
  cells: [Lanes],
  added: [Car],
  removed: [Car],
  edit marks: Marks,
  edit counts: [u32],
) {
  proved require is_below_height(group, cells), is_blank_from(marks, added.size + removed.size)
  claim is_blank_from(marks, added.size + removed.size)
  claim every slot, count in counts {
    count
      == (old counts)[slot]
        + cars_in_group(group, cells, added, slot)
        - cars_in_group(group, cells, removed, slot)
  }

  for eighth in 0..Int(group.height).ceil_div(8) {
    invariant every slot, count in counts {
      count
        == (old counts)[slot]
          + if group.first_slot
              <= slot
              < group.first_slot + min(eighth * 8, group.height) * lane_count {
                cars_in_group(group, cells, added, slot)
                  - cars_in_group(group, cells, removed, slot)
              } else {
                0
              }
    }

    first_slot = group.first_slot + eighth * 8 * lane_count
    row_count = min(8, group.height - eighth * 8)
    for line in 0..row_count * lane_count by 16 { counts.prefetch(first_slot + line) }
    sums = count_marks(group, eighth, cells, added, removed, edit marks)
    add_rows(sums, u32(removed.size), first_slot, row_count, edit counts)
  }
}

// Counts eight of a group's values. A removed car has the opposite marks, which adds one too many
// to every count.
inline fn count_marks(
  group: Group,
  eighth: Size,
  cells: [Lanes],
  added: [Car],
  removed: [Car],
  edit marks: Marks,
) -> BitCounts {
  proved require is_blank_from(marks, added.size + removed.size)
  claim is_blank_from(marks, added.size + removed.size)
  claim every k in 0..lane_count {
    every bit in 0..8 {
      result.at(k, bit) - removed.size
        == cars_with(group, cells, added, k, eighth * 8 + bit)
          - cars_with(group, cells, removed, k, eighth * 8 + bit)
    }
  }

  batch_size = added.size + removed.size
  table = group.mark_tables[eighth]
  var opposite = [u8(0); lane_count]
  for k in 0..lane_count { opposite[k] = ~table[k] }
  mark(cells, added, table, group.shift, edit marks[..added.size])
  mark(cells, removed, opposite, group.shift, edit marks[added.size..batch_size])
  prove every k in 0..lane_count {
    every bit in 0..8 {
      marks[..batch_size.round_up(8)].sum(lanes => bit_of(lanes[k], bit)) - removed.size
        == cars_with(group, cells, added, k, eighth * 8 + bit)
          - cars_with(group, cells, removed, k, eighth * 8 + bit)
    }
  } by {
    marks_add_up(marks[..batch_size.round_up(8)], group, cells, added, removed, k, eighth, bit)
  }

  bit_counts.count(marks[..batch_size.round_up(8)])
}

inline fn add_rows(
  sums: BitCounts,
  excess: u32,
  first_slot: Size,
  row_count: Size,
  edit counts: [u32],
) {
  require row_count <= 8, first_slot % lane_count == 0
  claim every slot, count in counts {
    count
      == (old counts)[slot]
        + if first_slot <= slot < first_slot + row_count * lane_count {
          sums.at(slot % lane_count, (slot - first_slot) / lane_count) - excess
        } else {
          0
        }
  }

  for bit in 0..row_count {
    found = sums.of_bit(bit)
    edit row = counts.chunk(first_slot / lane_count + bit, lane_count)
    for k in 0..lane_count { row[k] = row[k] + found[k] - excess }
  }
}

inline fn mark(cells: [Lanes], cars: [Car], table: Lanes, shift: Shift, edit marks: [Lanes]) {
  require marks.size == cars.size
  claim every at, car in cars {
    car < cells.size
      and every k in 0..lane_count { marks[at][k] == table[window_of(cells[car][k], shift)] }
  }

  if window_start(shift) == 0 {
    for at, car in cars {
      cell = cells[car]
      for k in 0..lane_count { marks[at][k] = table[cell[k] & 63] }
    }
  } else {
    for at, car in cars {
      cell = cells[car]
      for k in 0..lane_count { marks[at][k] = table[cell[k] >> 2] }
    }
  }
}

fn count_loose(loose: Loose, words: [u64], added: [Car], removed: [Car], edit counts: [u32]) {
  claim every slot, count in counts {
    count
      == (old counts)[slot]
        + cars_in_loose(loose, words, added, slot)
        - cars_in_loose(loose, words, removed, slot)
  }

  for at, car in added {
    invariant every slot, count in counts {
      count == (old counts)[slot] + cars_in_loose(loose, words, added[..at], slot)
    }

    counts[loose.first_slot + loose.value_in(words[car])] += 1
  }

  for at, car in removed {
    invariant every slot, count in counts {
      count
        == (old counts)[slot]
          + cars_in_loose(loose, words, added, slot)
          - cars_in_loose(loose, words, removed[..at], slot)
    }

    counts[loose.first_slot + loose.value_in(words[car])] -= 1
  }
}
