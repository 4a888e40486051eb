// Remembers the choice that a family's rules made for each key.
import ./decision { Choice }
import ./keys { words_for }

// An array for keys of this width has 4,096 items, and a plant may have thousands of families.
pub const max_direct_bits = 12

const first_capacity_bits = 4
const golden_ratio: u64 = 0x9e37_79b9_7f4a_7c15

// In every kind of table, zero means that there's no answer yet.
pub type Answers = direct(List<u32>) | short(ShortTable) | long(LongTable)

pub fn Answers.new(key_bits: Size, choice_count: Size) -> Answers {
  value_bits = u64(choice_count).bit_width()
  if key_bits <= max_direct_bits {
    :direct(List.filled(1 << key_bits, u32(0)))
  } else if key_bits + value_bits <= 32 and key_bits < 32 {
    :short(ShortTable { key_bits })
  } else {
    :long(LongTable { key_words: words_for(key_bits) })
  }
}

pub inline fn Answers.get(self, key: [u32]) -> Choice? {
  stored = match self {
    :direct(array) => array[key[0]]
    :short(flat) => flat.slots[flat.find(key[0])] >> flat.key_bits
    :long(flat) => flat.get(key)
  }

  if stored == 0 { none } else { stored - 1 }
}

// Starts to fetch the memory that `get` will read, if the table may be too large for the cache.
pub inline fn Answers.prefetch(self, key: [u32]) {
  match self {
    :direct(_) => {}
    :short(flat) => flat.slots.prefetch(flat.home(key[0]))
    :long(flat) => flat.slots.prefetch(flat.home(hash(key)))
  }
}

// The key mustn't have an answer already.
pub fn Answers.put(edit self, key: [u32], choice: Choice) {
  match edit self {
    :direct(array) => array[key[0]] = choice + 1
    :short(flat) => flat.put(key[0], choice + 1)
    :long(flat) => flat.put(key, choice + 1)
  }
}

// A hash table with linear probing, which is never more than half full. A slot has a whole key in
// its low bits, and the value above that.
pub type ShortTable {
  key_bits: Size where it < 32,
  capacity_bits: Int where 1 <= it <= 32 = first_capacity_bits,
  slots: List<u32> = List.filled(1 << first_capacity_bits, u32(0)),
  used: Size = 0,
}

// Returns the slot where the search for a key starts. Keys often differ in just a few bits, and the
// top of the product depends on them all.
inline fn ShortTable.home(self, key: u32) -> Size {
  Int((u64(key) *% golden_ratio) >> (64 - @capacity_bits))
}

inline fn ShortTable.key_in(self, slot: u32) -> u32 { slot & ((u32(1) << @key_bits) - 1) }

// Returns the key's slot, or else the empty slot where it belongs.
inline fn ShortTable.find(self, key: u32) -> Size {
  var at = @home(key)
  while @key_in(@slots[at]) != key and @slots[at] != 0 { at = (at + 1) & (@slots.size - 1) }
  at
}

fn ShortTable.put(edit self, key: u32, value: u32) {
  if @used * 2 >= @slots.size {
    @capacity_bits += 1
    for slot in replace(edit @slots, List.filled(1 << @capacity_bits, u32(0))) {
      if slot != 0 { @slots[@find(@key_in(slot))] = slot }
    }
  }

  @slots[@find(key)] = (value << @key_bits) | key
  @used += 1
}

// A hash table with linear probing for keys of any width, which is at most three quarters full.
// Most such keys are new when they're looked up, so the slots are kept small, and a search reads a
// key only if it's likely to match.
//
// `entries` has each key and then its value. A slot has an entry's number, counting from 1, in its
// low `capacity_bits`, and some bits of the key's hash above that.
pub type LongTable {
  key_words: Size,
  capacity_bits: Int where 1 <= it <= 32 = first_capacity_bits,
  slots: List<u32> = List.filled(1 << first_capacity_bits, u32(0)),
  entries: List<u32> = [],
  used: u32 = 0,
}

inline fn LongTable.home(self, key_hash: u64) -> Size { Int(key_hash >> (64 - @capacity_bits)) }

inline fn LongTable.tag(self, key_hash: u64) -> u32 { u32.wrap((key_hash >> 8) <<% @capacity_bits) }

// Returns zero if the key isn't there.
fn LongTable.get(self, key: [u32]) -> u32 {
  key_hash = hash(key)
  var at = @home(key_hash)
  while @slots[at] != 0 {
    number = @slots[at] ^ @tag(key_hash)
    if number < @slots.size {
      entry = @entries.chunk(number - 1, @key_words + 1)
      if entry[..@key_words] == key { return entry[@key_words] }
    }

    at = (at + 1) & (@slots.size - 1)
  }

  0
}

fn LongTable.put(edit self, key: [u32], value: u32) {
  require key.size == @key_words

  if Int(@used) * 4 >= @slots.size * 3 {
    @capacity_bits += 1
    @slots = List.filled(1 << @capacity_bits, u32(0))
    for number in 1..=@used {
      @link(hash(@entries.chunk(number - 1, @key_words + 1)[..@key_words]), u32(number))
    }
  }

  for word in key { @entries.push(word) }
  @entries.push(value)
  @used += 1
  @link(hash(key), @used)
}

inline fn LongTable.link(edit self, key_hash: u64, number: u32) {
  var at = @home(key_hash)
  while @slots[at] != 0 { at = (at + 1) & (@slots.size - 1) }
  @slots[at] = @tag(key_hash) | number
}

// Folding the high half of each product onto the low half lets every bit of the key affect them
// all.
inline fn hash(key: [u32]) -> u64 {
  var state = golden_ratio
  for word in key {
    product = (state ^ word) *% golden_ratio
    state = product ^ (product >> 32)
  }

  state *% golden_ratio
}
