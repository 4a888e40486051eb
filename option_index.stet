// Finds options' numbers by name, with no search and so no branch to mispredict.
//
// A name's hash picks a bucket, and the bucket has an offset that sends each of its names to a slot
// of its own. That covers nearly every name of up to 16 bytes, and the rest are found in the Map.
import ./rules { Options }

const max_name_size = 16

// These three are enough to tell apart any two names of up to `max_name_size`.
data Signature { first: u64, last: u64, size: Size }

inline fn Signature.of(name: Str) -> Signature {
  if name.size <= 8 {
    return Signature { first: name.bytes.load_le64_padded(), last: 0, size: name.size }
  }

  Signature {
    first: name.bytes.load_le64(0),
    last: name.bytes.load_le64(name.size - 8),
    size: name.size,
  }
}

inline fn Signature.hash(self) -> u64 {
  mixed = (@first *% 0x9e37_79b9_7f4a_7c15) ^ @last
  mixed.mul_high(0xd6e8_feb8_6659_fd93) ^ (mixed *% 0xd6e8_feb8_6659_fd93)
}

// An empty slot has a size that no name has.
type Slot { first: u64 = 0, last: u64 = 0, size: i32 = -1, option: u32 = 0 }

// There are as many buckets as slots, which is a power of two.
pub type OptionIndex { offsets: List<u8>, slots: List<Slot> }

pub fn OptionIndex.new(options: Options) -> OptionIndex {
  capacity = 1 << u64(options.size + options.size / 4).bit_width()
  var index = OptionIndex {
    offsets: List.filled(capacity, u8(0)),
    slots: List.filled(capacity, Slot {}),
  }

  var buckets = List.filled(capacity, List<(u64, Slot)>())
  for name, option in options {
    if name.size > max_name_size { continue }
    signature = Signature.of(name)
    slot = Slot {
      first: signature.first,
      last: signature.last,
      size: i32(name.size),
      option: u32(option),
    }

    buckets[index.bucket(signature.hash())].push((signature.hash(), slot))
  }

  // The fullest buckets are the hardest to place, so they go first.
  buckets.retain(bucket => not bucket.is_empty())
  for bucket in buckets.sorted_by(bucket => -bucket.size) { index.place(bucket) }
  index
}

fn OptionIndex.place(edit self, bucket: [(u64, Slot)]) {
  for offset in 0..256 {
    if bucket.any(((hash, _)) => @slots[@position(hash, u8(offset))].size >= 0) { continue }

    // If two of them need the same slot, the last one gets it.
    @offsets[@bucket(bucket[0].0)] = u8(offset)
    for (hash, slot) in bucket { @slots[@position(hash, u8(offset))] = slot }
    return
  }
}

inline fn OptionIndex.bucket(self, hash: u64) -> Size { Int(hash >> 32) & (@offsets.size - 1) }

inline fn OptionIndex.position(self, hash: u64, offset: u8) -> Size {
  (Int(u32.wrap(hash)) + offset) & (@slots.size - 1)
}

// `options` has to be what the index was made from.
pub inline fn OptionIndex.find(self, name: Str, options: Options) -> u32? {
  signature = Signature.of(name)
  hash = signature.hash()
  slot = @slots[@position(hash, @offsets[@bucket(hash)])]
  if slot.first == signature.first and slot.last == signature.last and slot.size == name.size {
    return slot.option
  }

  u32(try options.get(name))
}
