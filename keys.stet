// Squeezes a car's options into keys, 64 bytes of them at a time.
//
// The options of a car fit in a few vectors, from which one shuffle picks a byte for each of 64
// lanes. So a step finds one bit of 64 keys, with no branches.
part proofs/keys

import ./bit_counts { bit_of }
import ./layout { Lanes, lane_count }
import ./meaning { has_option }
import ./rules { OptionId }

// A family that examines nothing still has a key, which is always zero.
pub fn words_for(key_bits: Size) -> Size { max(1, key_bits.ceil_div(32)) }

pub spec fn word_has(word: u32, bit: Int) -> Bool { 0 <= bit < 32 and (word >> bit) & 1 == 1 }

pub spec fn key_has(key: [u32], bit: Int) -> Bool {
  bit >= 0 and key.get(bit / 32) is some(word) and word_has(word, bit % 32)
}

// Says whether there's an examined option at this position, and the car has it.
pub spec fn is_fitted(examined: [OptionId], at: Int, car: [u32]) -> Bool {
  0 <= at < examined.size and has_option(car, examined[at])
}

pub spec fn is_word(word: u32, examined: [OptionId], first: Int, car: [u32]) -> Bool {
  every bit in 0..32 { word_has(word, bit) == is_fitted(examined, first + bit, car) }
}

// Says whether this is the car's key: it has a bit for each examined option, and no others are set.
pub spec fn is_key(key: [u32], examined: [OptionId], car: [u32]) -> Bool {
  key.size == max(1, examined.size.ceil_div(32))
    and every at, word in key { is_word(word, examined, at * 32, car) }
}

// A page has a bit for each of 1,024 options. In each half, the first 64 are the bytes' lowest
// bits, the next 64 are the bits above those, and so on.
const page_options = 1024
type Page = [Lanes; 2]

pub type OptionSet { pages: List<Page>, pub readonly car: ProofOnly<List<u32>> }
  claim @car.size <= 1 << 48  // As any real list is.
  claim every option in 0..@pages.size * page_options {
    page_has(@pages[option / page_options], option % page_options) == has_option(@car, option)
  }

// Each of the options has to be less than `option_count`.
pub simd fn OptionSet.of(options: [u32], option_count: Size) -> OptionSet {
  claim result.car == options

  // Storing a byte for each option doesn't have to wait for the one before, as setting a bit would.
  page_count = option_count.ceil_div(page_options)
  var flags = List.filled(page_count * page_options, u8(0))
  var pages = List.filled(page_count, [[u8(0); lane_count]; 2])
  for at, option in options {
    invariant every other, flag in flags {
      flag == if has_option(options[..at], other) { 255 } else { 0 }
    }

    flags[option] = 255
  }

  for half in 0..page_count * 2 {
    invariant every option in 0..half * 512 {
      page_has(pages[option / page_options], option % page_options) == has_option(options, option)
    }

    pages[half / 2][half % 2] = pack(flags.chunk(half, 8 * lane_count))
  }

  OptionSet { pages, car: proof_only(options) }
}

inline fn pack(rows: [u8]) -> Lanes {
  require rows.size == 8 * lane_count
  claim every at, flag in rows {
    bit_of(result[at % lane_count], at / lane_count) == bit_of(flag, at / lane_count)
  }

  var bytes = [u8(0); lane_count]
  for bit in 0..8 {
    invariant every k in 0..lane_count {
      every b in 0..8 {
        bit_of(bytes[k], b) == if b < bit { bit_of(rows[b * lane_count + k], b) } else { 0 }
      }
    }

    for k in 0..lane_count { bytes[k] |= rows[bit * lane_count + k] & (u8(1) << bit) }
  }

  bytes
}

type KeyBit = u8 where it < 8

// Sets `key_bit` in each lane for which that byte of the page has a bit of that mask. A byte's low
// six bits choose its place, and its top bit chooses which half of the page that's in.
type Step { bytes: Lanes, masks: Lanes, page: u32, key_bit: KeyBit }

fn Step.new(lanes: [List<OptionId>], page: u32, key_bit: KeyBit) -> Step {
  require lanes.size <= lane_count
  claim result.is_for(lanes), result.page == page, result.key_bit == key_bit

  var bytes = [u8(0); lane_count], masks = [u8(0); lane_count]
  for lane, options in lanes {
    if options.get(key_bit) is some(option) and option / page_options == page {
      bytes[lane] = u8(option % 64 + option / 512 % 2 * 128)
      masks[lane] = u8(1) << (option / 64 % 8)
    }
  }

  Step { bytes, masks, page, key_bit }
}

pub type Squeezer { steps: List<Step>, pub readonly lanes: ProofOnly<List<List<OptionId>>> }
  claim every step in @steps { step.is_for(@lanes) }
  claim every options in @lanes {
    every at, option in options {
      any step in @steps { step.page == option / page_options and step.key_bit == at }
    }
  }

// Bit i of each lane's byte stands for that lane's option i.
pub fn Squeezer.new(lanes: [List<OptionId>]) -> Squeezer {
  require lanes.size <= lane_count
  claim result.lanes == lanes

  var needed = List<(u32, KeyBit)>()
  for lane, options in lanes {
    invariant every i in 0..lane { is_listed(needed, lanes[i]) }

    for at, option in options { needed.push_unique((u32(option / page_options), u8(at))) }
  }

  Squeezer {
    steps: needed.map(((page, key_bit)) => Step.new(lanes, page, key_bit)),
    lanes: proof_only(lanes),
  }
}

pub spec fn is_byte(byte: u8, examined: [OptionId], first: Int, car: [u32]) -> Bool {
  every bit in 0..8 {
    (bit_of(byte, bit) == 1) == is_fitted(examined, first + bit, car)
  }
}

pub inline fn Squeezer.squeeze(self, car: OptionSet) -> Lanes {
  claim every lane, byte in result { is_byte(byte, @lanes.get(lane) else [], 0, car.car) }

  var keys = [u8(0); lane_count]
  for at, step in @steps {
    invariant every lane in 0..lane_count {
      every bit in 0..8 {
        (bit_of(keys[lane], bit) == 1) == any i in 0..at {
          @steps[i].key_bit == bit and is_found(@lanes, lane, @steps[i], car.car)
        }
      }
    }

    proof finds_options(step, @lanes, car)
    step.apply(car.pages[step.page], edit keys)
  }

  keys
}

inline fn Step.apply(self, page: Page, edit keys: Lanes) {
  claim every lane in 0..lane_count {
    every bit in 0..8 {
      (bit_of(keys[lane], bit) == 1)
        == (bit_of(old keys[lane], bit) == 1 or (bit == @key_bit and @finds(page, lane)))
    }
  }

  var low = page[0], high = page[1]
  var from_low = [u8(0); lane_count], from_high = [u8(0); lane_count]
  for k in 0..lane_count { from_low[k] = low[@bytes[k] & 63] }
  for k in 0..lane_count { from_high[k] = high[@bytes[k] & 63] }
  flag = u8(1) << @key_bit
  for k in 0..lane_count {
    byte = if @bytes[k] >= 128 { from_high[k] } else { from_low[k] }
    keys[k] |= if byte & @masks[k] != 0 { flag } else { 0 }
  }
}

// Returns `count` of the options, from this position on, or as many as there are.
pub fn some_of(examined: [OptionId], first: Size, count: Size) -> List<OptionId> {
  claim result.size == min(count, max(0, examined.size - first))
  claim every at, option in result { option == examined[first + at] }

  examined[min(first, examined.size)..].first_items(count).list()
}

// Squeezes a car into whole words, of which a wide key has several in a row.
pub type WideSqueezer {
  blocks: List<Squeezer>,
  pub readonly keys: List<u32>,
  pub readonly words: ProofOnly<List<List<OptionId>>>,
}
  claim @keys.size == @blocks.size * words_per_block, @words.size <= @keys.size
  claim every number, block in @blocks { is_block_for(block.lanes, @words, number) }

const words_per_block = lane_count / 4

// Bit i of each word stands for that word's option i.
pub fn WideSqueezer.new(words: [List<OptionId>]) -> WideSqueezer {
  claim result.words == words

  blocks = List.filled_by(words.size.ceil_div(words_per_block), number => block_for(words, number))
  keys = List.filled(blocks.size * words_per_block, u32(0))
  WideSqueezer { blocks, keys, words: proof_only(words) }
}

fn block_for(words: [List<OptionId>], number: Size) -> Squeezer {
  claim is_block_for(result.lanes, words, number)

  var lanes = List.filled(lane_count, List<OptionId>())
  for lane in 0..lane_count {
    if words.get(number * words_per_block + lane / 4) is some(options) {
      lanes[lane] = some_of(options, lane % 4 * 8, 8)
    }
  }

  Squeezer.new(lanes)
}

// Sets `keys` to this car's.
pub simd fn WideSqueezer.squeeze(edit self, car: OptionSet) {
  claim @words == old @words,
    every at, options in @words { is_word(@keys[at], options, 0, car.car) }

  for number, block in @blocks {
    invariant @keys.size == @blocks.size * words_per_block
    invariant every at in 0..number * words_per_block {
      is_word(@keys[at], @words.get(at) else [], 0, car.car)
    }

    bytes = block.squeeze(car)
    prove every k in 0..words_per_block {
      is_word(bytes.load_le32(k * 4), @words.get(number * words_per_block + k) else [], 0, car.car)
    } by {
      bits_of_word(bytes, k)
    }

    edit words = @keys.chunk(number, words_per_block)
    for k in 0..words_per_block { words[k] = bytes.load_le32(k * 4) }
  }
}

// Returns the options that a key's car has, and those that it lacks.
pub fn expand(key: [u32], examined: [OptionId]) -> (List<OptionId>, List<OptionId>) {
  claim every option: OptionId {
    result.0.has(option) == any at, other in examined { other == option and key_has(key, at) }
  }

  claim every option: OptionId {
    result.1.has(option) == any at, other in examined { other == option and not key_has(key, at) }
  }

  var fitted = List<OptionId>(), absent = List<OptionId>()
  for key_bit, option in examined {
    is_set = ((key[key_bit / 32] >> (key_bit % 32)) & 1) == 1
    if is_set { fitted.push(option) } else { absent.push(option) }
  }

  (fitted, absent)
}
