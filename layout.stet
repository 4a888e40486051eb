// Gives each family a field in every car's record, and each of the field's values a slot.
//
// A field has just enough bits for its family's choices. Fields of up to 5 bits come in groups of
// 64, one in each byte of a cache line, so that one vector instruction compares 64 families'
// choices. Groups share the bytes of a stripe. The few fields that are wider are loose, and share
// the words of a column.
import ./decision { Choice }

// Each value of each field has a slot, in which cars are counted.
pub type Slot = u32

pub const lane_count = 64
pub type Lanes = [u8; lane_count]

// Counting takes a pass for each eight values, and a wider field might not fit in one window.
const max_lane_bits = 5
const min_loose_bits = max_lane_bits + 1
const max_bits = 32

// A stripe takes as much memory as 80 loose fields, so the first few that don't fit stay loose.
pub const few_loose_fields = 20

// Says where a field is in a Record. A lane's number is 64 times its group's, plus its place there.
pub type Place = lane(u32) | loose(u32)

pub data Field { place: Place, bits: u8 where it <= max_bits, first_slot: Slot }

pub fn Field.value_count(self) -> Size { 1 << @bits }

pub fn Field.slot(self, choice: Choice) -> Slot {
  @first_slot + choice * (if @place is :lane(_) { lane_count } else { 1 })
}

pub type Shift = u8 where it < 8

// No field in the group has ever had more choices than `height`.
pub data Group {
  stripe: u32,
  shift: Shift,
  bits: u8 where 1 <= it <= max_lane_bits,
  height: u32 = 1,
  first_slot: Slot,
  mark_tables: List<Lanes>,  // For each eight values.
}

pub inline fn Group.mask(self) -> u8 { (u8(1) << @bits) - 1 }

pub inline fn Group.value_in(self, byte: u8) -> u8 { (byte >> @shift) & @mask() }

pub inline fn Group.with_value(self, byte: u8, value: u8) -> u8 {
  (byte & ~(@mask() <<% @shift)) | (value <<% @shift)
}

pub data Loose {
  column: u32,
  shift: u8 where it < 64,
  bits: u8 where min_loose_bits <= it <= max_bits,
  first_slot: Slot,
}

pub inline fn Loose.mask(self) -> u64 { (u64(1) << @bits) - 1 }

pub inline fn Loose.value_in(self, word: u64) -> Choice { u32((word >> @shift) & @mask()) }

pub inline fn Loose.with_value(self, word: u64, value: Choice) -> u64 {
  (word & ~(@mask() <<% @shift)) | (u64(value) <<% @shift)
}

// Describes 64 slots in a row: one value in each of a group's fields, or 64 of a loose field's.
pub type Row = group(u32, Choice) | loose(u32)

pub type Layout {
  pub readonly groups: List<Group> = [],
  pub readonly loose: List<Loose> = [],
  pub readonly stripe_bits: List<Size> = [],  // How many of each stripe's 8 bits are in use.
  pub readonly column_bits: List<Size> = [],  // How many of each column's 64 are.
  pub readonly rows: List<Row> = [],
  vacant: List<List<Field>> = List.filled(max_bits + 1, List<Field>()),  // By their number of bits.
}

pub fn Layout.new() -> Layout { Layout {} }

pub fn Layout.slot_count(self) -> Size { @rows.size * lane_count }

pub fn bits_for(choice_count: Size) -> Size { max(1, u64(max(1, choice_count) - 1).bit_width()) }

// Returns a field that isn't in use. A new stripe costs nothing if there are no cars yet.
pub fn Layout.take_field(edit self, choice_count: Size, has_cars: Bool) -> Field {
  bits = bits_for(choice_count)
  field = @take_vacant(bits) else {
    if @should_group(bits, has_cars) {
      @add_group(bits)
    } else {
      @add_loose(max(bits, min_loose_bits))
    }

    @take_vacant(bits) else panic("a field was just added")
  }

  if field.place is :lane(lane) { @raise(lane / lane_count, u32(choice_count)) }
  field
}

fn Layout.raise(edit self, number: u32, height: u32) {
  @groups[number].height = max(@groups[number].height, height)
}

pub fn Layout.give_back(edit self, field: Field) { @vacant[field.bits].push(field) }

fn Layout.should_group(self, bits: Size, has_cars: Bool) -> Bool {
  if bits > max_lane_bits { return false }
  not has_cars or @stripe_with_room(bits) is not none or @loose.size >= few_loose_fields
}

fn Layout.stripe_with_room(self, bits: Size) -> Size? {
  @stripe_bits.find_where(used => used + bits <= 8)
}

fn Layout.take_vacant(edit self, bits: Size) -> Field? {
  widest = if bits <= max_lane_bits { min_loose_bits } else { max_bits }
  for wider in bits..widest + 1 {
    if @vacant[wider].pop() is some(field) { return field }
  }

  none
}

fn Layout.add_group(edit self, bits: Size) {
  require 1 <= bits <= max_lane_bits

  number = u32(@groups.size)
  first_slot = u32(@slot_count())
  stripe = @stripe_with_room(bits) else @stripe_bits.size
  @stripe_bits.grow_to(stripe + 1, 0)
  shift = u8(@stripe_bits[stripe])
  @stripe_bits[stripe] += bits

  mark_tables = List.filled_by((1 << bits).ceil_div(8), eighth => mark_table(shift, bits, eighth))
  @groups.push(Group { stripe: u32(stripe), shift, bits: u8(bits), first_slot, mark_tables })
  @rows.append(List.filled_by(1 << bits, choice => Row.group(number, u32(choice))))

  // The first lane is the first to be taken.
  @vacant[bits].append(List.filled_by(lane_count, at => {
    lane = u32(lane_count - 1 - at)
    Field {
      place: :lane(number * lane_count + lane),
      bits: u8(bits),
      first_slot: first_slot + lane,
    }
  }))
}

fn Layout.add_loose(edit self, bits: Size) {
  require min_loose_bits <= bits <= max_bits

  number = u32(@loose.size)
  first_slot = u32(@slot_count())
  column = @column_bits.find_where(used => used + bits <= 64) else @column_bits.size
  @column_bits.grow_to(column + 1, 0)
  shift = u8(@column_bits[column])
  @column_bits[column] += bits

  @loose.push(Loose { column: u32(column), shift, bits: u8(bits), first_slot })
  @rows.grow_by((1 << bits) / lane_count, :loose(number))
  @vacant[bits].push(Field { place: :loose(number), bits: u8(bits), first_slot })
}

// A field lies wholly in the low six bits of its byte or in the high six, and one shuffle can look
// those up.
pub inline fn window_start(shift: Shift) -> Shift {
  if shift < 2 { 0 } else { 2 }
}

// Turns a window into a byte with one bit for each of eight values, of which the field's is set.
fn mark_table(shift: Shift, bits: Size, eighth: Size) -> Lanes {
  var table = [u8(0); lane_count]
  for window in 0..lane_count {
    value = (u8(window) >> (shift - window_start(shift))) & ((u8(1) << bits) - 1)
    table[window] = if value / 8 == eighth { u8(1) << (value % 8) } else { 0 }
  }

  table
}
