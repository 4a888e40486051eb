// Stores the choice that each family made for each car, and counts those of a batch of cars.
//
// A family has a field in every car's record, with just enough bits for its choices. Fields of up
// to 5 bits come in groups of 64, one in each byte of a cache line, so that one vector instruction
// compares 64 families' choices. The few that are wider are loose, and are counted one at a time.
//
// Records are stored in slices, each of which is a list with an item for every car. So there can be
// more fields without moving the old ones, and rewriting a field reads just its own slice.
import ./bit_counts
import ./decision { Choice }

// The number of a car's record.
pub type Car = u32

// Each value of each field has a slot, in which cars are counted.
pub type Slot = u32

pub const lane_count = 64
pub type Lanes = [u8; lane_count]

// The most cars that can be counted in one call, which `bit_counts` has the digits for.
pub const max_batch = 64

// Counting takes a pass for each eight values, and a wider field might not fit in one window.
const max_lane_bits = 5
const min_loose_bits = max_lane_bits + 1
const max_bits = 32

// A stripe takes as much memory as 80 loose fields, so the first few that don't fit stay loose.
const few_loose_fields = 20

// Rewriting a field waits for memory, and each core can wait for its own share.
const cars_per_thread = 16_384

// Says where a field is in a Record. A lane's number is 64 times its group's, plus its place there.
pub type Place = lane(u32) | loose(u32)

pub data Field { place: Place, bits: u8, first_slot: Slot }

pub fn Field.value_count(self) -> Size { 1 << @bits }

pub fn Field.slot(self, choice: Choice) -> Slot {
  @first_slot + choice * (if @place is :lane(_) { lane_count } else { 1 })
}

// One car's choices, before they're packed.
pub data Record { lanes: List<Lanes> = [], loose: List<Choice> = [] }

pub inline fn Record.set(edit self, place: Place, choice: Choice) {
  match place {
    :lane(lane) => @lanes[lane / lane_count][lane % lane_count] = u8(choice)
    :loose(number) => @loose[number] = choice
  }
}

type Shift = u8 where it < 8

// No field in the group has ever had more choices than `height`.
type Group {
  number: u32,
  shift: Shift,
  mask: u8,
  height: u32 = 1,
  first_slot: Slot,
  mark_tables: List<Lanes>,  // For each eight values.
}

// A stripe is a slice whose bytes the groups share, and a column is one for loose fields.
type Stripe { cells: List<Lanes>, groups: List<Group> = [], used_bits: Size = 0 }

type Loose { number: u32, shift: u8 where it < 64, mask: u32, first_slot: Slot }
type Column { words: List<u64>, fields: List<Loose> = [], used_bits: Size = 0 }

// Says which stripe or column has a group or a loose field, and where it is in that one's list.
type Home { slice: u32, position: u32 }

// Describes 64 slots in a row: one value in each of a group's fields, or 64 of a loose field's.
type Row = group(Home, Choice) | loose(Home)

pub type Choices {
  pub readonly car_count: Size = 0,
  stripes: List<Stripe> = [],
  columns: List<Column> = [],
  group_homes: List<Home> = [],
  loose_homes: List<Home> = [],
  rows: List<Row> = [],
  vacant: List<List<Field>> = [],  // By their number of bits.
}

pub fn Choices.new() -> Choices { Choices {} }

pub fn Choices.slot_count(self) -> Size { @rows.size * lane_count }

pub fn bits_for(choice_count: Size) -> Size { max(1, u64(max(1, choice_count) - 1).bit_width()) }

// Returns a field that isn't in use. It may still hold an earlier family's choices.
pub fn Choices.take_field(edit self, choice_count: Size) -> Field {
  bits = bits_for(choice_count)
  field = @take_vacant(bits) else {
    if @should_group(bits) { @add_group(bits) } else { @add_loose(max(bits, min_loose_bits)) }
    @take_vacant(bits) else panic("a field was just added")
  }

  if field.place is :lane(lane) {
    home = @group_homes[lane / lane_count]
    edit group = @stripes[home.slice].groups[home.position]
    group.height = max(group.height, u32(choice_count))
  }

  field
}

// The field's values stay where they are, and are still counted, until it's next rewritten.
pub fn Choices.give_back(edit self, field: Field) {
  @vacant.grow_to(field.bits + 1, [])
  @vacant[field.bits].push(field)
}

fn Choices.should_group(self, bits: Size) -> Bool {
  if bits > max_lane_bits { return false }
  @car_count == 0 or @stripe_with_room(bits) is not none or @loose_homes.size >= few_loose_fields
}

fn Choices.stripe_with_room(self, bits: Size) -> Size? {
  @stripes.find_where(stripe => stripe.used_bits + bits <= 8)
}

fn Choices.take_vacant(edit self, bits: Size) -> Field? {
  widest = if bits <= max_lane_bits { min_loose_bits } else { max_bits }
  for wider in bits..min(widest + 1, @vacant.size) {
    if @vacant[wider].pop() is some(field) { return field }
  }

  none
}

fn Choices.add_group(edit self, bits: Size) {
  slice = @stripe_with_room(bits) else {
    @stripes.push(Stripe { cells: List.filled(@car_count, [u8(0); lane_count]) })
    @stripes.size - 1
  }

  number = u32(@group_homes.size)
  first_slot = u32(@slot_count())
  edit stripe = @stripes[slice]
  home = Home { slice: u32(slice), position: u32(stripe.groups.size) }
  @group_homes.push(home)
  mask = u8((1 << bits) - 1)
  shift = u8(stripe.used_bits)
  mark_tables = List.filled_by((1 << bits).ceil_div(8), eighth => mark_table(shift, bits, eighth))
  stripe.groups.push(Group { number, shift, mask, first_slot, mark_tables })
  stripe.used_bits += bits
  for choice in 0..1 << bits { @rows.push(:group(home, u32(choice))) }
  for lane in reverse 0..lane_count {
    place: Place = :lane(number * lane_count + u32(lane))
    @give_back(Field { place, bits: u8(bits), first_slot: first_slot + u32(lane) })
  }
}

fn Choices.add_loose(edit self, bits: Size) {
  slice = @columns.find_where(column => column.used_bits + bits <= 64) else {
    @columns.push(Column { words: List.filled(@car_count, u64(0)) })
    @columns.size - 1
  }

  number = u32(@loose_homes.size)
  first_slot = u32(@slot_count())
  edit column = @columns[slice]
  home = Home { slice: u32(slice), position: u32(column.fields.size) }
  @loose_homes.push(home)
  mask = u32((1 << bits) - 1)
  column.fields.push(Loose { number, shift: u8(column.used_bits), mask, first_slot })
  column.used_bits += bits
  @rows.grow_by((1 << bits) / lane_count, :loose(home))
  @give_back(Field { place: :loose(number), bits: u8(bits), first_slot })
}

// Returns a record of zeros that has every field.
pub fn Choices.blank_record(self) -> Record {
  Record {
    lanes: List.filled(@group_homes.size, [u8(0); lane_count]),
    loose: List.filled(@loose_homes.size, u32(0)),
  }
}

// Replaces a car's record, or adds one for the next car.
pub simd fn Choices.store(edit self, car: Car, record: Record) {
  require car <= @car_count

  is_new = car == @car_count
  for edit stripe in @stripes {
    var cell = [u8(0); lane_count]
    for group in stripe.groups {
      values = record.lanes[group.number]
      for k in 0..lane_count { cell[k] |= values[k] << group.shift }
    }

    if is_new { stripe.cells.push(cell) } else { stripe.cells[car] = cell }
  }

  for edit column in @columns {
    var word: u64 = 0
    for field in column.fields { word |= u64(record.loose[field.number]) << field.shift }
    if is_new { column.words.push(word) } else { column.words[car] = word }
  }

  if is_new { @car_count += 1 }
}

// Gives one field a new value in every car's record.
pub fn Choices.rewrite(edit self, field: Field, by_car: [Choice]) {
  require by_car.size == @car_count

  match field.place {
    :lane(lane) => {
      home = @group_homes[lane / lane_count]
      group = @stripes[home.slice].groups[home.position]
      others = ~(group.mask << group.shift)
      k = lane % lane_count
      @stripes[home.slice].cells.parallel_chunks(cars_per_thread, (first, edit cells) => {
        for at, edit cell in cells {
          cell[k] = (cell[k] & others) | (u8(by_car[first + at]) << group.shift)
        }
      })
    }
    :loose(number) => {
      home = @loose_homes[number]
      loose = @columns[home.slice].fields[home.position]
      others = ~(u64(loose.mask) << loose.shift)
      for car, edit word in @columns[home.slice].words {
        word = (word & others) | (u64(by_car[car]) << loose.shift)
      }
    }
  }
}

// Gives the counts of this many cars the slots of any new fields. Every car has a zero in a new
// group, even in the lanes that aren't in use yet.
pub fn Choices.extend_counts(self, edit counts: List<u32>, cars: u32) {
  counts.reserve_exact(@slot_count() - counts.size)
  for row in @rows[counts.size / lane_count..] {
    counts.grow_by(lane_count, if row is :group(_, 0) { cars } else { 0 })
  }
}

// Returns how many of these cars are counted in a slot.
pub fn Choices.count_in(self, slot: Slot, cars: [Car]) -> Int {
  k = slot % lane_count
  match @rows[slot / lane_count] {
    :group(home, choice) => {
      stripe = @stripes[home.slice]
      group = stripe.groups[home.position]
      cars.sum(car => Int((stripe.cells[car][k] >> group.shift) & group.mask == choice))
    }
    :loose(home) => {
      column = @columns[home.slice]
      field = column.fields[home.position]
      cars.sum(car => Int(field.slot_in(column.words[car]) == slot))
    }
  }
}

// Adds some cars to the counts in their slots, and takes others out.
pub simd fn Choices.count(self, added: [Car], removed: [Car], edit counts: [u32]) {
  require added.size + removed.size <= max_batch, counts.size == @slot_count()

  var batch = [u32(0); max_batch]
  batch[..added.size].copy_from(added)
  batch[added.size..added.size + removed.size].copy_from(removed)
  cars = batch[..added.size + removed.size]
  for column in @columns {
    for car in cars { column.words.prefetch(car) }
  }

  var marks = [[u8(0); lane_count]; max_batch]
  for number, stripe in @stripes {
    // Records are seldom in the cache, so each stripe is asked for while the one before is counted.
    if @stripes.get(number + 1) is some(next) {
      for car in cars { next.cells.prefetch(car) }
    }

    for group in stripe.groups {
      for eighth in 0..Int(group.height).ceil_div(8) {
        first_slot = group.first_slot + eighth * 8 * lane_count
        row_count = min(8, group.height - eighth * 8)
        edit rows = counts[first_slot..][..row_count * lane_count]
        for line in 0..rows.size by 16 { rows.prefetch(line) }

        // A removed car has the opposite marks, which adds one too many to every count.
        var table = group.mark_tables[eighth]
        mark(stripe.cells, added, table, group.shift, edit marks[..added.size])
        for k in 0..lane_count { table[k] = ~table[k] }
        mark(stripe.cells, removed, table, group.shift, edit marks[added.size..cars.size])
        sums = bit_counts.count(marks[..cars.size.round_up(8)])
        for bit in 0..row_count {
          found = sums.of_bit(u8(1) << bit)
          edit row = rows.chunk(bit, lane_count)
          for k in 0..lane_count { row[k] = row[k] + found[k] - u32(removed.size) }
        }
      }
    }
  }

  for column in @columns {
    for car in added {
      for field in column.fields { counts[field.slot_in(column.words[car])] += 1 }
    }

    for car in removed {
      for field in column.fields { counts[field.slot_in(column.words[car])] -= 1 }
    }
  }
}

inline fn Loose.slot_in(self, word: u64) -> Slot { @first_slot + u32((word >> @shift) & @mask) }

// A field lies wholly in the low six bits of its byte or in the high six, and one shuffle can look
// those up.
fn window_start(shift: Shift) -> Shift {
  if shift < 2 { 0 } else { 2 }
}

// Turns a window into a byte with one bit for each of eight values, of which the field's is set.
fn mark_table(shift: Shift, bits: Size, eighth: Size) -> Lanes {
  var table = [u8(0); lane_count]
  for window in 0..lane_count {
    value = (window >> (shift - window_start(shift))) % (1 << bits)
    if value / 8 == eighth { table[window] = u8(1) << (value % 8) }
  }

  table
}

inline fn mark(cells: [Lanes], cars: [Car], table: Lanes, shift: Shift, edit marks: [Lanes]) {
  require marks.size == cars.size

  if window_start(shift) == 0 {
    for at, car in cars {
      cell = cells[car]
      for k in 0..lane_count { marks[at][k] = table[cell[k] & 63] }
    }
  } else {
    for at, car in cars {
      cell = cells[car]
      for k in 0..lane_count { marks[at][k] = table[cell[k] >> 2] }
    }
  }
}
