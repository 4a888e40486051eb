// Gives each family a field in every car's record, and each of the field's values a slot.
//
// A field has just enough bits for its family's choices. Fields of up to 5 bits come in groups of
// 64, one in each byte of a cache line, so that one vector instruction compares 64 families'
// choices. Groups share the bytes of a stripe. The few fields that are wider are loose, and share
// the words of a column.
part proofs/layout

import ./decision { Choice }
import ./ordering { is_distinct_by, is_ordered }

// Each value of each field has a slot, in which cars are counted.
pub type Slot = u32

pub const lane_count = 64
pub type Lanes = [u8; lane_count]

// Counting takes a pass for each eight values, and a wider field might not fit in one window.
const max_lane_bits = 5
const min_loose_bits = max_lane_bits + 1
const max_bits = 32

// A stripe takes as much memory as 80 loose fields, so the first few that don't fit stay loose.
pub const few_loose_fields = 20

// Says where a field is in a Record. A lane's number is 64 times its group's, plus its place there.
pub type Place = lane(u32) | loose(u32)

pub data Field { place: Place, bits: u8 where it <= max_bits, first_slot: Slot }

pub fn Field.value_count(self) -> Size { 1 << @bits }

pub fn Field.slot(self, choice: Choice) -> Slot {
  claim result == @slot_for(choice)

  @first_slot + choice * (if @place is :lane(_) { lane_count } else { 1 })
}

// The same as `slot`, for proofs, in which it can't overflow.
pub spec fn Field.slot_for(self, choice: Int) -> Int {
  if @place is :lane(_) { @first_slot + choice * lane_count } else { @first_slot + choice }
}

pub type Shift = u8 where it < 8

// No field in the group has ever had more choices than `height`.
pub type Group {
  pub readonly stripe: u32,
  pub readonly shift: Shift,
  pub readonly bits: u8 where 1 <= it <= max_lane_bits,
  pub readonly height: u32 = 1,
  pub readonly first_slot: Slot,
  pub readonly mark_tables: List<Lanes>,  // For each eight values.
}
  claim @shift + @bits <= 8, 1 <= @height <= 1 << @bits, @first_slot % lane_count == 0
  claim every eighth, table in @mark_tables { is_mark_table(table, @shift, @bits, eighth) }

pub inline fn Group.mask(self) -> u8 { (u8(1) << @bits) - 1 }

pub inline fn Group.value_in(self, byte: u8) -> u8 { (byte >> @shift) & @mask() }

pub inline fn Group.with_value(self, byte: u8, value: u8) -> u8 {
  (byte & ~(@mask() <<% @shift)) | (value <<% @shift)
}

pub data Loose {
  column: u32,
  shift: u8 where it < 64,
  bits: u8 where min_loose_bits <= it <= max_bits,
  first_slot: Slot,
}

pub inline fn Loose.mask(self) -> u64 { (u64(1) << @bits) - 1 }

pub inline fn Loose.value_in(self, word: u64) -> Choice {
  claim result < 1 << @bits

  u32((word >> @shift) & @mask())
}

pub inline fn Loose.with_value(self, word: u64, value: Choice) -> u64 {
  (word & ~(@mask() <<% @shift)) | (u64(value) <<% @shift)
}

// Describes 64 slots in a row: one value in each of a group's fields, or 64 of a loose field's.
pub type Row = group(u32, Choice) | loose(u32)

pub type Layout {
  pub readonly groups: List<Group> = [],
  pub readonly loose: List<Loose> = [],
  pub readonly stripe_bits: List<Size> = [],  // How many of each stripe's 8 bits are in use.
  pub readonly column_bits: List<Size> = [],  // How many of each column's 64 are.
  pub readonly rows: List<Row> = [],
  vacant: List<List<Field>> = List.filled(max_bits + 1, List<Field>()),  // By their number of bits.
  pub readonly taken: ProofOnly<SpecSet<Place>> = proof_only(SpecSet<Place>()),
}
  // Every lane and slot has a number.
  claim @groups.size * lane_count <= 1 << 32, @rows.size * lane_count <= 1 << 32
  // No two fields share a bit.
  claim every group in @groups {
    group.stripe < @stripe_bits.size and group.shift + group.bits <= @stripe_bits[group.stripe]
  }
  claim is_ordered(@groups, (a, b) => a.stripe != b.stripe or a.shift + a.bits <= b.shift)
  claim every loose in @loose {
    loose.column < @column_bits.size and loose.shift + loose.bits <= @column_bits[loose.column]
  }
  claim is_ordered(@loose, (a, b) => a.column != b.column or a.shift + a.bits <= b.shift)
  claim every used in @stripe_bits { used <= 8 }, every used in @column_bits { used <= 64 }
  // A row describes a field just if it has that field's slots.
  claim every at, row in @rows { is_row_of(row, at, @groups, @loose) }
  claim every number, group in @groups { has_rows(@rows, number, group) }
  claim every number, loose in @loose { has_loose_rows(@rows, number, loose) }
  // No field is given out twice.
  claim @vacant.size == max_bits + 1
  claim every bits, fields in @vacant {
    every field in fields {
      field.bits == bits and is_field(field, @groups, @loose) and not @taken.has(field.place)
    }
  }
  claim every fields in @vacant { is_distinct_by(fields, it => it.place) }
  claim every place: Place {
    if @taken.has(place) { is_place(place, @groups, @loose) }
  }

spec fn is_place(place: Place, groups: [Group], loose: [Loose]) -> Bool {
  match place {
    :lane(lane) => lane / lane_count < groups.size
    :loose(number) => number < loose.size
  }
}

spec fn is_field(field: Field, groups: [Group], loose: [Loose]) -> Bool {
  is_place(field.place, groups, loose) and match field.place {
    :lane(lane) => field.bits == groups[lane / lane_count].bits
      and field.first_slot == groups[lane / lane_count].first_slot + lane % lane_count
    :loose(number) =>
      field.bits == loose[number].bits and field.first_slot == loose[number].first_slot
  }
}

pub spec fn Layout.has_place(self, place: Place) -> Bool { is_place(place, @groups, @loose) }

pub spec fn Layout.has(self, field: Field) -> Bool { is_field(field, @groups, @loose) }

// Says whether this has all of an earlier layout's fields and slots where they were, and any new
// fields in bits that were unused.
pub spec fn Layout.extends(self, earlier: Layout) -> Bool {
  earlier.rows.size <= @rows.size
    and (every at, row in earlier.rows { @rows[at] == row })
    and (every at in earlier.rows.size..@rows.size {
      match @rows[at] {
        :group(number, _) => number >= earlier.groups.size
        :loose(number) => number >= earlier.loose.size
      }
    })
    and earlier.groups.size <= @groups.size
    and (every number, group in @groups {
      if number < earlier.groups.size {
        was = earlier.groups[number]
        group.stripe == was.stripe
          and group.shift == was.shift
          and group.bits == was.bits
          and group.first_slot == was.first_slot
          and group.height >= was.height
      } else {
        group.shift >= (earlier.stripe_bits.get(group.stripe) else 0)
      }
    })
    and earlier.loose.size <= @loose.size
    and (every number, loose in @loose {
      if number < earlier.loose.size {
        loose == earlier.loose[number]
      } else {
        loose.shift >= (earlier.column_bits.get(loose.column) else 0)
      }
    })
    and has_grown(@stripe_bits, earlier.stripe_bits)
    and has_grown(@column_bits, earlier.column_bits)
}

pub fn Layout.new() -> Layout { Layout {} }

pub fn Layout.slot_count(self) -> Size {
  claim result == @slot_total()

  @rows.size * lane_count
}

// The same as `slot_count`, for claims, so that they don't rest on the code that they check.
pub spec fn Layout.slot_total(self) -> Int { @rows.size * lane_count }

// A slot counts the cars that have this choice in the field at `place_at(slot)`.
pub fn Layout.choice_of(self, slot: Size) -> Int {
  require slot < @slot_count()
  claim result == @choice_at(slot)

  match @rows[slot / lane_count] {
    :group(_, choice) => choice
    :loose(number) => slot - @loose[number].first_slot
  }
}

pub spec fn Layout.choice_at(self, slot: Int) -> Int {
  row = @rows.get(slot / lane_count) else return -1
  match row {
    :group(_, choice) => choice
    :loose(number) => slot - @loose[number].first_slot
  }
}

pub spec fn Layout.place_at(self, slot: Int) -> Place {
  match @rows.get(slot / lane_count) {
    some(:group(number, _)) => :lane(u32.wrap(number * lane_count + slot % lane_count))
    some(:loose(number)) => :loose(number)
    none => :loose(0)
  }
}

pub fn bits_for(choice_count: Size) -> Size {
  claim 1 <= result <= 64, choice_count <= 1 << result

  max(1, u64(max(1, choice_count) - 1).bit_width())
}

// Returns a field that isn't in use. A new stripe costs nothing if there are no cars yet.
pub fn Layout.take_field(edit self, choice_count: Size, has_cars: Bool) -> Field {
  claim @has(result), choice_count <= 1 << result.bits, @extends(old self)
  claim not (old @taken).has(result.place)
  claim every place: Place {
    @taken.has(place) == (place == result.place or (old @taken).has(place))
  }

  bits = bits_for(choice_count)
  field = @take_vacant(bits) else {
    if @should_group(bits, has_cars) {
      @add_group(bits)
    } else {
      @add_loose(max(bits, min_loose_bits))
    }

    @take_vacant(bits) else panic("a field was just added")
  }

  if field.place is :lane(lane) { @raise(lane / lane_count, u32(choice_count)) }
  field
}

fn Layout.raise(edit self, number: u32, height: u32) {
  proved require number < @groups.size and height <= 1 << @groups[number].bits
  claim @extends(old self), @groups.size == old @groups.size
  claim identical(@taken, old @taken)

  @groups[number].height = max(@groups[number].height, height)
}

pub fn Layout.give_back(edit self, field: Field) {
  proved require @has(field), @taken.has(field.place)
  claim every place: Place {
    @taken.has(place) == (place != field.place and (old @taken).has(place))
  }

  claim @has_same_fields(old self)

  @vacant[field.bits].push(field)
  @taken = proof_only(@taken.without(field.place))
}

pub spec fn Layout.has_same_fields(self, other: Layout) -> Bool {
  @groups == other.groups
    and @loose == other.loose
    and @rows == other.rows
    and @stripe_bits == other.stripe_bits
    and @column_bits == other.column_bits
}

fn Layout.should_group(self, bits: Size, has_cars: Bool) -> Bool {
  if bits > max_lane_bits { return false }
  not has_cars or @stripe_with_room(bits) is not none or @loose.size >= few_loose_fields
}

fn Layout.stripe_with_room(self, bits: Size) -> Size? {
  @stripe_bits.find_where(used => used + bits <= 8)
}

fn Layout.take_vacant(edit self, bits: Size) -> Field? {
  claim @has_same_fields(old self)
  claim if result is some(field) {
    @has(field) and field.bits >= bits and not (old @taken).has(field.place)
  }

  claim every place: Place {
    @taken.has(place) == (place == result?.place or (old @taken).has(place))
  }

  widest = if bits <= max_lane_bits { min_loose_bits } else { max_bits }
  for wider in bits..widest + 1 {
    if @vacant[wider].is_empty() { continue }
    field = @vacant[wider].remove(@vacant[wider].size - 1)
    @taken = proof_only(@taken.with_key(field.place))
    return field
  }

  none
}

// Returns where this many more slots would start.
fn Layout.next_slots(self, count: Size) -> Slot {
  require @slot_count() + count <= u32.max_value()

  u32(@slot_count())
}

fn Layout.add_group(edit self, bits: Size) {
  require 1 <= bits <= max_lane_bits
  claim @extends(old self), identical(@taken, old @taken)

  number = u32(@groups.size)
  first_slot = @next_slots(lane_count << bits)
  stripe = @stripe_with_room(bits) else @stripe_bits.size
  @stripe_bits.grow_to(stripe + 1, 0)
  shift = u8(@stripe_bits[stripe])
  @stripe_bits[stripe] += bits

  mark_tables = List.filled_by((1 << bits).ceil_div(8), eighth => mark_table(shift, bits, eighth))
  @groups.push(Group { stripe: u32(stripe), shift, bits: u8(bits), first_slot, mark_tables })
  @rows.append(List.filled_by(1 << bits, choice => Row.group(number, u32(choice))))

  // The first lane is the first to be taken.
  @vacant[bits].append(List.filled_by(lane_count, at => {
    lane = u32(lane_count - 1 - at)
    Field {
      place: :lane(number * lane_count + lane),
      bits: u8(bits),
      first_slot: first_slot + lane,
    }
  }))
}

fn Layout.add_loose(edit self, bits: Size) {
  require min_loose_bits <= bits <= max_bits
  claim @extends(old self), identical(@taken, old @taken)

  number = u32(@loose.size)
  first_slot = @next_slots(1 << bits)
  column = @column_bits.find_where(used => used + bits <= 64) else @column_bits.size
  @column_bits.grow_to(column + 1, 0)
  shift = u8(@column_bits[column])
  @column_bits[column] += bits

  @loose.push(Loose { column: u32(column), shift, bits: u8(bits), first_slot })
  @rows.grow_by((1 << bits) / lane_count, :loose(number))
  @vacant[bits].push(Field { place: :loose(number), bits: u8(bits), first_slot })
}

// A field lies wholly in the low six bits of its byte or in the high six, and one shuffle can look
// those up.
pub inline fn window_start(shift: Shift) -> Shift {
  if shift < 2 { 0 } else { 2 }
}

pub spec fn is_mark_table(table: Lanes, shift: Shift, bits: Size, eighth: Size) -> Bool {
  require bits <= max_lane_bits

  every window, marks in table { marks == mark_for(window, shift, bits, eighth) }
}

// Turns a window into a byte with one bit for each of eight values, of which the field's is set.
fn mark_table(shift: Shift, bits: Size, eighth: Size) -> Lanes {
  require bits <= max_lane_bits
  claim is_mark_table(result, shift, bits, eighth)

  var table = [u8(0); lane_count]
  for window in 0..lane_count { table[window] = mark_for(window, shift, bits, eighth) }
  table
}

pub fn mark_for(window: Size, shift: Shift, bits: Size, eighth: Size) -> u8 {
  require window < lane_count, bits <= max_lane_bits

  value = (u8(window) >> (shift - window_start(shift))) & ((u8(1) << bits) - 1)
  if value / 8 == eighth { u8(1) << (value % 8) } else { 0 }
}
