// Squeezes a car's options into keys, 64 bytes of them at a time.
//
// The options of a car fit in a few vectors, from which one shuffle picks a byte for each of 64
// lanes. So a step finds one bit of 64 keys, with no branches.
import ./layout { Lanes, lane_count }
import ./meaning { has_option }
import ./rules { OptionId }

// A family that examines nothing still has a key, which is always zero.
pub fn words_for(key_bits: Size) -> Size { max(1, key_bits.ceil_div(32)) }

pub spec fn word_has(word: u32, bit: Int) -> Bool { 0 <= bit < 32 and (word >> bit) & 1 == 1 }

pub spec fn key_has(key: [u32], bit: Int) -> Bool {
  bit >= 0 and key.get(bit / 32) is some(word) and word_has(word, bit % 32)
}

// Says whether there's an examined option at this position, and the car has it.
pub spec fn is_fitted(examined: [OptionId], at: Int, car: [u32]) -> Bool {
  0 <= at < examined.size and has_option(car, examined[at])
}

pub spec fn is_word(word: u32, examined: [OptionId], first: Int, car: [u32]) -> Bool {
  every bit in 0..32 { word_has(word, bit) == is_fitted(examined, first + bit, car) }
}

// Says whether this is the car's key: it has a bit for each examined option, and no others are set.
pub spec fn is_key(key: [u32], examined: [OptionId], car: [u32]) -> Bool {
  key.size == max(1, examined.size.ceil_div(32))
    and every at, word in key { is_word(word, examined, at * 32, car) }
}

// A page has a bit for each of 1,024 options. In each half, the first 64 are the bytes' lowest
// bits, the next 64 are the bits above those, and so on.
const page_options = 1024
type Page = [Lanes; 2]

pub type OptionSet { pages: List<Page> }

// Each of the options has to be less than `option_count`.
pub simd fn OptionSet.of(options: [u32], option_count: Size) -> OptionSet {
  // Storing a byte for each option doesn't have to wait for the one before, as setting a bit would.
  page_count = option_count.ceil_div(page_options)
  var flags = List.filled(page_count * page_options, u8(0))
  var pages = List.filled(page_count, [[u8(0); lane_count]; 2])
  for option in options { flags[option] = 255 }
  for half in 0..page_count * 2 {
    rows = flags.chunk(half, 8 * lane_count)
    var bytes = [u8(0); lane_count]
    for bit in 0..8 {
      for k in 0..lane_count { bytes[k] |= rows[bit * lane_count + k] & (u8(1) << bit) }
    }

    pages[half / 2][half % 2] = bytes
  }

  OptionSet { pages }
}

// Sets `key_bit` in each lane for which that byte of the page has a bit of that mask. A byte's low
// six bits choose its place, and its top bit chooses which half of the page that's in.
type Step { bytes: Lanes, masks: Lanes, page: u32, key_bit: u8 }

pub type Squeezer { steps: List<Step> }

// Bit i of each lane's byte stands for that lane's option i.
pub fn Squeezer.new(lanes: [[OptionId]]) -> Squeezer {
  require lanes.size <= lane_count, lanes.all(options => options.size <= 8)

  var steps = Map<(u32, u8), Step>()
  for lane, options in lanes {
    for at, option in options {
      (page, key_bit) = (u32(option / page_options), u8(1) << at)
      edit step = steps.get_or_insert_by((page, key_bit), () => {
        Step { bytes: [0; lane_count], masks: [0; lane_count], page, key_bit }
      })

      step.bytes[lane] = u8(option % 64 + option / 512 % 2 * 128)
      step.masks[lane] = u8(1) << (option / 64 % 8)
    }
  }

  Squeezer { steps: steps.values() }
}

pub inline fn Squeezer.squeeze(self, car: OptionSet) -> Lanes {
  var keys = [u8(0); lane_count]
  for step in @steps {
    var low = car.pages[step.page][0], high = car.pages[step.page][1]
    var from_low = [u8(0); lane_count], from_high = [u8(0); lane_count]
    for k in 0..lane_count { from_low[k] = low[step.bytes[k] & 63] }
    for k in 0..lane_count { from_high[k] = high[step.bytes[k] & 63] }
    for k in 0..lane_count {
      byte = if step.bytes[k] >= 128 { from_high[k] } else { from_low[k] }
      keys[k] |= if byte & step.masks[k] != 0 { step.key_bit } else { 0 }
    }
  }

  keys
}

// Squeezes a car into keys of any width, which follow one another as whole words.
pub type WideSqueezer { blocks: List<Squeezer>, pub readonly keys: List<u32> }

const words_per_block = lane_count / 4

// Bit i of each key stands for that family's option i.
pub fn WideSqueezer.new(families: [[OptionId]]) -> WideSqueezer {
  var lanes = List<[OptionId]>()
  for examined in families {
    for byte in 0..words_for(examined.size) * 4 {
      lanes.push(examined[min(byte * 8, examined.size)..].first_items(8))
    }
  }

  blocks = lanes.chunks(lane_count).map(Squeezer.new)
  WideSqueezer { keys: List.filled(blocks.size * words_per_block, u32(0)), blocks }
}

// Sets `keys` to this car's.
pub simd fn WideSqueezer.squeeze(edit self, car: OptionSet) {
  for number, block in @blocks {
    bytes = block.squeeze(car)
    edit words = @keys.chunk(number, words_per_block)
    for k in 0..words_per_block { words[k] = bytes.load_le32(k * 4) }
  }
}

// Returns the options that a key's car has, and those that it lacks.
pub fn expand(key: [u32], examined: [OptionId]) -> (List<OptionId>, List<OptionId>) {
  var fitted = List<OptionId>(), absent = List<OptionId>()
  for key_bit, option in examined {
    is_set = ((key[key_bit / 32] >> (key_bit % 32)) & 1) == 1
    if is_set { fitted.push(option) } else { absent.push(option) }
  }

  (fitted, absent)
}
