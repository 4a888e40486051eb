// Finds options' numbers by name, with no search and so no branch to mispredict.
//
// A name's hash picks a bucket, and the bucket has an offset that sends each of its names to a slot
// of its own. That covers nearly every name of up to 16 bytes, and the rest are found in the Map.
part proofs/option_index

import ./rules { Options }

const max_name_size = 16

// These three are enough to tell apart any two names of up to `max_name_size`.
data Signature { first: u64, last: u64, size: Size }

inline fn Signature.of(name: Str) -> Signature {
  if name.size <= 8 {
    return Signature { first: name.bytes.load_le64_padded(), last: 0, size: name.size }
  }

  Signature {
    first: name.bytes.load_le64(0),
    last: name.bytes.load_le64(name.size - 8),
    size: name.size,
  }
}

inline fn Signature.hash(self) -> u64 {
  mixed = (@first *% 0x9e37_79b9_7f4a_7c15) ^ @last
  mixed.mul_high(0xd6e8_feb8_6659_fd93) ^ (mixed *% 0xd6e8_feb8_6659_fd93)
}

// An empty slot has a size that no name has.
type Slot { first: u64 = 0, last: u64 = 0, size: i32 = -1, option: u32 = 0 }

// Says whether any name that matches the slot is declared, with the slot's number.
spec fn Slot.is_right(self, options: Options) -> Bool {
  every name: Text {
    if @matches(Signature.of(name)) { options.get(name) == Int(@option) }
  }
}

inline fn Slot.matches(self, signature: Signature) -> Bool {
  @first == signature.first and @last == signature.last and @size == signature.size
}

// There are as many buckets as slots, which is a power of two.
pub type OptionIndex { offsets: List<u8>, slots: List<Slot> }

// Says whether `find` gives the same answers as these options would.
pub spec fn OptionIndex.is_for(self, options: Options) -> Bool {
  every slot in @slots { slot.is_right(options) }
}

pub fn OptionIndex.new(options: Options) -> OptionIndex {
  claim result.is_for(options)

  capacity = 1 << u64(options.size + options.size / 4).bit_width()
  var index = OptionIndex {
    offsets: List.filled(capacity, u8(0)),
    slots: List.filled(capacity, Slot {}),
  }

  var buckets = List.filled(capacity, List<(u64, Slot)>())
  for name, option in options {
    invariant every bucket in buckets {
      every entry in bucket { entry.1.is_right(options) }
    }

    if name.size > max_name_size { continue }
    signature = Signature.of(name)
    slot = Slot {
      first: signature.first,
      last: signature.last,
      size: i32(name.size),
      option: u32(option),
    }

    prove every other: Text {
      if Signature.of(other) == signature { other == name }
    } by {
      signatures_differ(name, other)
    }

    buckets[index.bucket(signature.hash())].push((signature.hash(), slot))
  }

  // The fullest buckets are the hardest to place, so they go first.
  buckets.retain(bucket => not bucket.is_empty())
  for bucket in buckets.sorted_by(bucket => -bucket.size) {
    invariant index.is_for(options)

    index.place(bucket)
  }

  index
}

fn OptionIndex.place(edit self, bucket: [(u64, Slot)]) {
  for offset in 0..256 {
    if bucket.any(((hash, _)) => @slots[@position(hash, u8(offset))].size >= 0) { continue }

    // If two of them need the same slot, the last one gets it.
    @offsets[@bucket(bucket[0].0)] = u8(offset)
    for (hash, slot) in bucket { @slots[@position(hash, u8(offset))] = slot }
    return
  }
}

inline fn OptionIndex.bucket(self, hash: u64) -> Size { Int(hash >> 32) & (@offsets.size - 1) }

inline fn OptionIndex.position(self, hash: u64, offset: u8) -> Size {
  (Int(u32.wrap(hash)) + offset) & (@slots.size - 1)
}

pub inline fn OptionIndex.find(self, name: Str, options: Options) -> u32? {
  claim if @is_for(options) { (result is none) == not options.has(name) }
  claim if @is_for(options) and result is some(option) { options.get(name) == Int(option) }

  signature = Signature.of(name)
  hash = signature.hash()
  slot = @slots[@position(hash, @offsets[@bucket(hash)])]
  if slot.matches(signature) { return slot.option }
  u32(try options.get(name))
}
