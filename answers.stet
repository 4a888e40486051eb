// Remembers the choice that a family's rules made for each key.
part hash_tables

import ./decision { Choice }
import ./keys { words_for }

// An array for keys of this width has 4,096 items, and a plant may have thousands of families.
pub const max_direct_bits = 12

// In every kind of table, zero means that there's no answer yet.
pub type Answers = direct(List<u32>) | short(ShortTable) | long(LongTable)

// The choice that's remembered for a key.
pub spec fn Answers.answer(self, key: [u32]) -> Int? {
  if key.size != @key_words() { return none }
  stored = match self {
    :direct(array) => array.get(try key.first()) else 0
    :short(flat) => flat.known.get(try key.first()) else 0
    :long(flat) => flat.known.get(key) else 0
  }

  if stored == 0 { none } else { stored - 1 }
}

pub spec fn Answers.key_words(self) -> Int {
  if self is :long(flat) { flat.key_words } else { 1 }
}

// Says whether this is the kind of table that `new` makes for keys of this width.
pub spec fn Answers.has_width(self, key_bits: Size) -> Bool {
  @key_words() == max(1, key_bits.ceil_div(32))
    and if self is :direct(array) {
      key_bits <= max_direct_bits and array.size == 1 << key_bits
    } else {
      key_bits > max_direct_bits
    }
}

pub fn Answers.new(key_bits: Size, choice_count: Size) -> Answers {
  claim result.has_width(key_bits), every key: List<u32> { result.answer(key) is none }

  value_bits = u64(choice_count).bit_width()
  if key_bits <= max_direct_bits {
    :direct(List.filled(1 << key_bits, u32(0)))
  } else if key_bits + value_bits <= 32 and key_bits < 32 {
    :short(ShortTable.new(key_bits))
  } else {
    :long(LongTable.new(words_for(key_bits)))
  }
}

pub inline fn Answers.get(self, key: [u32]) -> Choice? {
  proved require key.size == @key_words()
  claim if result is some(choice) { @answer(key) == Int(choice) } else { @answer(key) is none }

  stored = match self {
    :direct(array) => array[key[0]]
    :short(flat) => flat.get(key[0])
    :long(flat) => flat.get(key)
  }

  if stored == 0 { none } else { stored - 1 }
}

// Starts to fetch the memory that `get` will read, if the table may be too large for the cache.
pub inline fn Answers.prefetch(self, key: [u32]) {
  match self {
    :direct(_) => {}
    :short(flat) => flat.prefetch(key[0])
    :long(flat) => flat.prefetch(key)
  }
}

pub fn Answers.put(edit self, key: [u32], choice: Choice) {
  proved require key.size == @key_words(), @answer(key) is none
  claim @key_words() == (old self).key_words()
  claim every key_bits: Size { @has_width(key_bits) == (old self).has_width(key_bits) }
  claim every other: List<u32> {
    @answer(other) == if other == key { Int(choice) } else { (old self).answer(other) }
  }

  match edit self {
    :direct(array) => array[key[0]] = choice + 1
    :short(flat) => flat.put(key[0], choice + 1)
    :long(flat) => flat.put(key, choice + 1)
  }
}
