// Two flat hash tables with linear probing, from keys to values that aren't zero.
part of answers

const first_capacity_bits = 4
const golden_ratio: u64 = 0x9e37_79b9_7f4a_7c15

type CapacityBits = Int where first_capacity_bits <= it <= 32

// Returns the slot where a search starts.
inline fn home(key_hash: u64, capacity_bits: CapacityBits) -> Size {
  claim result < 1 << capacity_bits

  Int(key_hash >> (64 - capacity_bits))
}

inline fn next(slots: [u32], at: Size) -> Size {
  proved require is_capacity(slots.size), at < slots.size
  claim result == if at + 1 == slots.size { 0 } else { at + 1 }

  (at + 1) & (slots.size - 1)
}

spec fn is_capacity(size: Size) -> Bool { size >= 2 and size & (size - 1) == 0 }

// Says whether a search from `start` passes this slot before it gets to `end`.
spec fn is_passed(at: Int, start: Int, end: Int) -> Bool {
  if start <= end { start <= at < end } else { at >= start or at < end }
}

// Says whether a search from `start` meets no empty slot before `end`.
spec fn reaches(slots: [u32], start: Int, end: Int) -> Bool {
  every at, slot in slots {
    if is_passed(at, start, end) { slot != 0 }
  }
}

// Fills the first empty slot from `start` on, and returns its position.
inline fn fill_slot(edit slots: [u32], start: Size, slot: u32) -> Size {
  proved require is_capacity(slots.size), start < slots.size, slot != 0
  claim result < slots.size
    and (old slots)[result] == 0
    and slots == (old slots).with_item_at(result, slot)
  claim reaches(slots, start, result)

  var at = start
  while slots[at] != 0 { at = next(slots, at) }

  slots[at] = slot
  at
}

// It's never more than half full. A slot has a whole key in its low bits, and the value above that.
pub type ShortTable {
  key_bits: Size where it < 32,
  capacity_bits: CapacityBits,
  slots: List<u32>,
  used: Size = 0,
  known: ProofOnly<SpecMap<u32, u32>> = proof_only(SpecMap<u32, u32>()),
  positions: ProofOnly<SpecMap<u32, Size>> = proof_only(SpecMap<u32, Size>()),
}
  claim @slots.size == 1 << @capacity_bits, is_capacity(@slots.size)
  // The slots have just the known keys, each where a search for it gets to.
  claim every at, slot in @slots {
    slot == 0
      or (slot >> @key_bits != 0
        and @known.get(key_in(slot, @key_bits)) == slot >> @key_bits
        and @positions.get(key_in(slot, @key_bits)) == at)
  }
  claim every key: u32 {
    if @known.has(key) {
      @positions.get(key) is some(at)
        and at < @slots.size
        and @slots[at] != 0
        and key_in(@slots[at], @key_bits) == key
        and reaches(@slots, short_home(key, @capacity_bits), at)
    }
  }

fn ShortTable.new(key_bits: Size) -> ShortTable {
  require key_bits < 32
  claim every key: u32 { not result.known.has(key) }

  ShortTable.with_capacity(key_bits, first_capacity_bits)
}

fn ShortTable.with_capacity(key_bits: Size, capacity_bits: CapacityBits) -> ShortTable {
  require key_bits < 32
  claim result.key_bits == key_bits, every key: u32 { not result.known.has(key) }

  ShortTable { key_bits, capacity_bits, slots: List.filled(1 << capacity_bits, u32(0)) }
}

// Keys often differ in just a few bits, and the top of the product depends on them all.
inline fn short_home(key: u32, capacity_bits: CapacityBits) -> Size {
  claim result < 1 << capacity_bits

  home(u64(key) *% golden_ratio, capacity_bits)
}

inline fn key_in(slot: u32, key_bits: Size) -> u32 {
  require key_bits < 32

  slot & ((u32(1) << key_bits) - 1)
}

inline fn ShortTable.prefetch(self, key: u32) { @slots.prefetch(short_home(key, @capacity_bits)) }

// Returns zero if the key isn't there.
inline fn ShortTable.get(self, key: u32) -> u32 {
  claim result == (@known.get(key) else 0)

  var at = short_home(key, @capacity_bits)
  spec start = at
  while key_in(@slots[at], @key_bits) != key and @slots[at] != 0 {
    invariant every passed, slot in @slots {
      if is_passed(passed, start, at) { key_in(slot, @key_bits) != key }
    }

    at = next(@slots, at)
  }

  @slots[at] >> @key_bits
}

fn ShortTable.put(edit self, key: u32, value: u32) {
  proved require (@known.get(key) else 0) == 0, value != 0
  claim every other: u32 {
    @known.get(other) == if other == key { value } else { (old @known).get(other) }
  }

  if key >= u32(1) << @key_bits { panic("a key has no more bits than its table was made for") }
  if @used * 2 >= @slots.size { self = @doubled() }
  slot = (value << @key_bits) | key
  prove key_in(slot, @key_bits) == key and slot >> @key_bits == value by bits
  @insert(slot)
}

fn ShortTable.doubled(self) -> ShortTable {
  claim result.key_bits == @key_bits, every key: u32 { result.known.get(key) == @known.get(key) }

  var larger = ShortTable.with_capacity(@key_bits, @capacity_bits + 1)
  for at, slot in @slots {
    invariant every key: u32 {
      larger.known.get(key)
        == if @positions.get(key) is some(position) and position < at {
          @known.get(key)
        } else {
          none
        }
    }

    if slot != 0 { larger.insert(slot) }
  }

  larger
}

inline fn ShortTable.insert(edit self, slot: u32) {
  proved require slot >> @key_bits != 0, not @known.has(key_in(slot, @key_bits))
  claim @key_bits == old @key_bits
  claim identical(@known, (old @known).with_entry(key_in(slot, @key_bits), slot >> @key_bits))

  key = key_in(slot, @key_bits)
  at = fill_slot(edit @slots, short_home(key, @capacity_bits), slot)
  @used += 1
  @known = proof_only(@known.with_entry(key, slot >> @key_bits))
  @positions = proof_only(@positions.with_entry(key, at))
}

// This is for keys of any width, and is at most three quarters full. Most such keys are new when
// they're looked up, so the slots are kept small, and a search reads a key only if it's likely to
// match.
//
// `entries` has each key and then its value. A slot has an entry's number, counting from 1, in its
// low `capacity_bits`, and some bits of the key's hash above that.
pub type LongTable {
  key_words: Size,
  capacity_bits: CapacityBits = first_capacity_bits,
  slots: List<u32> = List.filled(1 << first_capacity_bits, u32(0)),
  entries: List<u32> = [],
  used: u32 = 0,
  known: ProofOnly<SpecMap<List<u32>, u32>> = proof_only(SpecMap<List<u32>, u32>()),
  keys: ProofOnly<List<List<u32>>> = proof_only([]),
}
  claim @slots.size == 1 << @capacity_bits, is_capacity(@slots.size), @used < @slots.size
  // The entries have just the known keys, each with a slot that a search for it gets to.
  claim @keys.size == @used, @entries.size == @used * (@key_words + 1)
  claim every at, key in @keys {
    @known.get(key) is some(value) and value != 0 and is_entry(@entries, at, @key_words, key, value)
  }
  claim every key: List<u32> { @known.has(key) == @keys.has(key) }
  claim every at, key in @keys { is_linked(@slots, @capacity_bits, hash(key), at + 1) }

spec fn is_entry(entries: [u32], at: Int, key_words: Int, key: [u32], value: u32) -> Bool {
  start = at * (key_words + 1)
  key.size == key_words
    and 0 <= start
    and start + key_words < entries.size
    and entries[start..start + key_words] == key
    and entries[start + key_words] == value
}

spec fn is_linked(slots: [u32], capacity_bits: CapacityBits, key_hash: u64, number: Int) -> Bool {
  any at, slot in slots {
    slot != 0
      and slot ^ tag(key_hash, capacity_bits) == number
      and reaches(slots, home(key_hash, capacity_bits), at)
  }
}

fn LongTable.new(key_words: Size) -> LongTable {
  claim result.key_words == key_words, every key: List<u32> { not result.known.has(key) }

  LongTable { key_words }
}

inline fn tag(key_hash: u64, capacity_bits: CapacityBits) -> u32 {
  u32.wrap((key_hash >> 8) <<% capacity_bits)
}

inline fn LongTable.prefetch(self, key: [u32]) { @slots.prefetch(home(hash(key), @capacity_bits)) }

// Returns zero if the key isn't there.
fn LongTable.get(self, key: [u32]) -> u32 {
  claim result == (@known.get(key) else 0)

  key_hash = hash(key)
  var at = home(key_hash, @capacity_bits)
  spec start = at
  while @slots[at] != 0 {
    invariant every passed, slot in @slots {
      if is_passed(passed, start, at) {
        @keys.get(Int(slot ^ tag(key_hash, @capacity_bits)) - 1) != key
      }
    }

    number = @slots[at] ^ tag(key_hash, @capacity_bits)
    if 0 < number <= @used {
      entry = @entries.chunk(number - 1, @key_words + 1)
      prove entry[..@key_words] == @keys[number - 1]
      if entry[..@key_words] == key { return entry[@key_words] }
    }

    at = next(@slots, at)
  }

  0
}

fn LongTable.put(edit self, key: [u32], value: u32) {
  require key.size == @key_words
  proved require (@known.get(key) else 0) == 0, value != 0
  claim @key_words == old @key_words, identical(@known, (old @known).with_entry(key, value))

  if Int(@used) * 4 >= @slots.size * 3 { @double() }
  @entries.extend(key)
  @entries.push(value)
  @used += 1
  link(edit @slots, @capacity_bits, hash(key), @used)
  @known = proof_only(@known.with_entry(key, value))
  @keys = proof_only(@keys + [key])
}

fn LongTable.double(edit self) {
  claim identical(self, LongTable { ..old self, capacity_bits: @capacity_bits, slots: @slots })
  claim @slots.size == 2 * old @slots.size

  @capacity_bits += 1
  @slots = List.filled(1 << @capacity_bits, u32(0))
  for at in 0..@used {
    key = @entries.chunk(at, @key_words + 1)[..@key_words]
    prove key == @keys[at]
    link(edit @slots, @capacity_bits, hash(key), u32(at + 1))
  }
}

inline fn link(edit slots: [u32], capacity_bits: CapacityBits, key_hash: u64, number: u32) {
  proved require slots.size == 1 << capacity_bits, 0 < number < slots.size
  claim is_linked(slots, capacity_bits, key_hash, number)
  claim every other_hash: u64 {
    every other: Int {
      if is_linked(old slots, capacity_bits, other_hash, other) {
        is_linked(slots, capacity_bits, other_hash, other)
      }
    }
  }

  slot = tag(key_hash, capacity_bits) | number
  prove slot != 0 and slot ^ tag(key_hash, capacity_bits) == number by bits
  _ = fill_slot(edit slots, home(key_hash, capacity_bits), slot)
}

// Folding the high half of each product onto the low half lets every bit of the key affect them
// all.
inline fn hash(key: [u32]) -> u64 {
  var state = golden_ratio
  for word in key {
    product = (state ^ word) *% golden_ratio
    state = product ^ (product >> 32)
  }

  state *% golden_ratio
}
