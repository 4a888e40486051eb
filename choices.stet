// Stores the choice that each family made for each car, and counts those of a batch of cars.
//
// Each of the layout's stripes and columns is a list with an item for every car. So there can be
// more fields without moving the old ones, and rewriting a field reads just its own list.
import ./bit_counts
import ./decision { Choice }
import ./layout { Field, Group, Lanes, Layout, Loose, Place, Shift, Slot, lane_count, window_start }

// The number of a car's record.
pub type Car = u32

// The most cars that can be counted in one call, which `bit_counts` has the digits for.
pub const max_batch = 64

// Rewriting a field waits for memory, and each core can wait for its own share.
const cars_per_thread = 16_384

// One car's choices, before they're packed.
pub data Record { lanes: List<Lanes> = [], loose: List<Choice> = [] }

pub inline fn Record.set(edit self, place: Place, choice: Choice) {
  match place {
    :lane(lane) => @lanes[lane / lane_count][lane % lane_count] = u8(choice)
    :loose(number) => @loose[number] = choice
  }
}

pub type Choices {
  pub readonly layout: Layout = Layout.new(),
  pub readonly car_count: Size = 0,
  stripes: List<List<Lanes>> = [],
  columns: List<List<u64>> = [],
}

pub fn Choices.new() -> Choices { Choices {} }

pub fn Choices.slot_count(self) -> Size { @layout.slot_count() }

// Returns a field that isn't in use. It may still hold an earlier family's choices.
pub fn Choices.take_field(edit self, choice_count: Size) -> Field {
  field = @layout.take_field(choice_count, @car_count > 0)
  if @stripes.size < @layout.stripe_bits.size {
    @stripes.push(List.filled(@car_count, [u8(0); lane_count]))
  }

  if @columns.size < @layout.column_bits.size { @columns.push(List.filled(@car_count, u64(0))) }
  field
}

// The field's values stay where they are, and are still counted, until it's next rewritten.
pub fn Choices.give_back(edit self, field: Field) { @layout.give_back(field) }

// Returns a record of zeros that has every field.
pub fn Choices.blank_record(self) -> Record {
  Record {
    lanes: List.filled(@layout.groups.size, [u8(0); lane_count]),
    loose: List.filled(@layout.loose.size, u32(0)),
  }
}

// Replaces a car's record, or adds one for the next car.
pub fn Choices.store(edit self, car: Car, record: Record) {
  require car <= @car_count

  if car == @car_count {
    for edit cells in @stripes { cells.push([0; lane_count]) }
    for edit words in @columns { words.push(0) }
    @car_count += 1
  }

  @store_lanes(car, record.lanes)
  for number, loose in @layout.loose {
    edit word = @columns[loose.column][car]
    word = loose.with_value(word, record.loose[number])
  }
}

simd fn Choices.store_lanes(edit self, car: Car, lanes: [Lanes]) {
  for number, group in @layout.groups {
    values = lanes[number]
    var cell = @stripes[group.stripe][car]
    for k in 0..lane_count { cell[k] = group.with_value(cell[k], values[k]) }
    @stripes[group.stripe][car] = cell
  }
}

// Gives one field a new value in every car's record.
pub fn Choices.rewrite(edit self, field: Field, by_car: [Choice]) {
  require by_car.size == @car_count

  match field.place {
    :lane(lane) => {
      group = @layout.groups[lane / lane_count]
      rewrite_lane(edit @stripes[group.stripe], group, lane % lane_count, by_car)
    }
    :loose(number) => {
      loose = @layout.loose[number]
      for car, edit word in @columns[loose.column] { word = loose.with_value(word, by_car[car]) }
    }
  }
}

fn rewrite_lane(edit cells: [Lanes], group: Group, k: Size, by_car: [Choice]) {
  cells.parallel_chunks(cars_per_thread, (first, edit share) => {
    for at, edit cell in share { cell[k] = group.with_value(cell[k], u8(by_car[first + at])) }
  })
}

// Gives the counts of this many cars the slots of any new fields. Every car has a zero in a new
// group, even in the lanes that aren't in use yet.
pub fn Choices.extend_counts(self, edit counts: List<u32>, cars: u32) {
  counts.reserve_exact(@slot_count() - counts.size)
  for row in @layout.rows[counts.size / lane_count..] {
    counts.grow_by(lane_count, if row is :group(_, 0) { cars } else { 0 })
  }
}

// Returns how many of these cars are counted in a slot.
pub fn Choices.count_in(self, slot: Slot, cars: [Car]) -> Int {
  match @layout.rows[slot / lane_count] {
    :group(number, choice) => {
      group = @layout.groups[number]
      cells = @stripes[group.stripe]
      cars.sum(car => Int(group.value_in(cells[car][slot % lane_count]) == choice))
    }
    :loose(number) => {
      loose = @layout.loose[number]
      words = @columns[loose.column]
      cars.sum(car => Int(loose.first_slot + loose.value_in(words[car]) == slot))
    }
  }
}

// Adds some cars to the counts in their slots, and takes others out.
pub simd fn Choices.count(self, added: [Car], removed: [Car], edit counts: [u32]) {
  require added.size + removed.size <= max_batch, counts.size == @slot_count()

  for words in @columns { prefetch(words, added, removed) }

  var marks = [[u8(0); lane_count]; max_batch]
  for group in @layout.groups {
    // Records are seldom in the cache, so each stripe is asked for while the one before is counted.
    if group.shift == 0 and @stripes.get(group.stripe + 1) is some(next) {
      prefetch(next, added, removed)
    }

    count_group(group, @stripes[group.stripe], added, removed, edit marks, edit counts)
  }

  for loose in @layout.loose {
    count_loose(loose, @columns[loose.column], added, removed, edit counts)
  }
}

inline fn prefetch<T: Plain>(items: [T], added: [Car], removed: [Car]) {
  for car in added { items.prefetch(car) }
  for car in removed { items.prefetch(car) }
}

type Marks = [Lanes; max_batch]

inline fn count_group(
  group: Group,
  cells: [Lanes],
  added: [Car],
  removed: [Car],
  edit marks: Marks,
  edit counts: [u32],
) {
  for eighth in 0..Int(group.height).ceil_div(8) {
    first_slot = group.first_slot + eighth * 8 * lane_count
    edit rows = counts[first_slot..][..min(8, group.height - eighth * 8) * lane_count]
    for line in 0..rows.size by 16 { rows.prefetch(line) }

    // A removed car has the opposite marks, which adds one too many to every count.
    batch_size = added.size + removed.size
    var table = group.mark_tables[eighth]
    mark(cells, added, table, group.shift, edit marks[..added.size])
    for k in 0..lane_count { table[k] = ~table[k] }
    mark(cells, removed, table, group.shift, edit marks[added.size..batch_size])
    sums = bit_counts.count(marks[..batch_size.round_up(8)])
    for bit in 0..rows.size / lane_count {
      found = sums.of_bit(u8(1) << bit)
      edit row = rows.chunk(bit, lane_count)
      for k in 0..lane_count { row[k] = row[k] + found[k] - u32(removed.size) }
    }
  }
}

inline fn mark(cells: [Lanes], cars: [Car], table: Lanes, shift: Shift, edit marks: [Lanes]) {
  require marks.size == cars.size

  if window_start(shift) == 0 {
    for at, car in cars {
      cell = cells[car]
      for k in 0..lane_count { marks[at][k] = table[cell[k] & 63] }
    }
  } else {
    for at, car in cars {
      cell = cells[car]
      for k in 0..lane_count { marks[at][k] = table[cell[k] >> 2] }
    }
  }
}

fn count_loose(loose: Loose, words: [u64], added: [Car], removed: [Car], edit counts: [u32]) {
  for car in added { counts[loose.first_slot + loose.value_in(words[car])] += 1 }
  for car in removed { counts[loose.first_slot + loose.value_in(words[car])] -= 1 }
}
