// Remembers the choice that a family's rules made for each key.
import ./decision { Choice }
import ./keys { words_for }

// An array for keys of this width takes 16 KB, and a plant may have thousands of families.
const max_direct_bits = 12

const first_capacity = 16

// Both kinds of table store a choice plus one, so that zero can mean that there's none yet.
pub type Answers = direct(List<u32>) | hashed(FlatTable)

pub fn Answers.new(key_bits: Size) -> Answers {
  if key_bits <= max_direct_bits {
    :direct(List.filled(1 << key_bits, u32(0)))
  } else {
    :hashed(FlatTable.new(words_for(key_bits), first_capacity))
  }
}

pub inline fn Answers.get(self, key: [u64]) -> Choice? {
  stored = match self {
    :direct(array) => array[Int(key[0])]
    :hashed(flat) => u32(flat.words[flat.find(key)])
  }

  if stored == 0 { none } else { stored - 1 }
}

// Starts to fetch the memory that `get` will read, if the table may be too large for the cache.
pub inline fn Answers.prefetch(self, key: [u64]) {
  if self is :hashed(flat) { flat.words.prefetch(flat.home(key) * (flat.key_words + 1)) }
}

pub fn Answers.put(edit self, key: [u64], choice: Choice) {
  match edit self {
    :direct(array) => array[Int(key[0])] = choice + 1
    :hashed(flat) => flat.put(key, u64(choice + 1))
  }
}

// A hash table with linear probing, which is never more than half full. Each slot is a value and
// then its whole key, side by side in `words`, so that a lookup usually reads one cache line.
pub type FlatTable { words: List<u64>, key_words: Size, capacity: Size, used: Size = 0 }

fn FlatTable.new(key_words: Size, capacity: Size) -> FlatTable {
  require capacity.is_power_of_two()

  FlatTable { words: List.filled(capacity * (key_words + 1), u64(0)), key_words, capacity }
}

// Returns the slot where the search for a key starts.
inline fn FlatTable.home(self, key: [u64]) -> Int { Int(hash(key) >> 1) & (@capacity - 1) }

// Returns where the key's slot starts in `words`, or else the empty slot where it belongs.
inline fn FlatTable.find(self, key: [u64]) -> Size {
  require key.size == @key_words

  var slot = @home(key)
  loop {
    at = slot * (@key_words + 1)
    if @words[at] == 0 or same_words(@words[at + 1..at + 1 + key.size], key) { return at }
    slot = (slot + 1) & (@capacity - 1)
  }
}

fn FlatTable.put(edit self, key: [u64], value: u64) {
  if @used * 2 >= @capacity { @grow() }
  @store(key, value)
}

fn FlatTable.store(edit self, key: [u64], value: u64) {
  at = @find(key)
  if @words[at] == 0 { @used += 1 }
  @words[at] = value
  @words[at + 1..at + 1 + key.size].copy_from(key)
}

fn FlatTable.grow(edit self) {
  var larger = FlatTable.new(@key_words, @capacity * 2)
  for slot in @words.chunks(@key_words + 1) {
    if slot[0] != 0 { larger.store(slot[1..], slot[0]) }
  }

  self = larger
}

// Keys are nearly always one word, for which this is faster than the call that `==` makes.
inline fn same_words(a: [u64], b: [u64]) -> Bool {
  require a.size == b.size

  for at in 0..a.size {
    if a[at] != b[at] { return false }
  }

  true
}

// Keys often differ in just a few high bits. Folding the two halves of a 128-bit product together
// carries those down to the low bits, which choose the slot.
inline fn hash(key: [u64]) -> u64 {
  golden_ratio: u64 = 0x9e37_79b9_7f4a_7c15
  var state = golden_ratio
  for word in key {
    mixed = state ^ word
    state = mixed.mul_high(golden_ratio) ^ (mixed *% golden_ratio)
  }

  state
}
