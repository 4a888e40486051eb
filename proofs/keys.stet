part of keys

spec fn page_has(page: Page, at: Int) -> Bool {
  0 <= at < page_options and bit_of(page[at / 512][at % 64], at / 64 % 8) == 1
}

// The option that a lane needs for one bit, if it's on this page.
spec fn wanted(lanes: [List<OptionId>], lane: Int, page: Int, key_bit: Int) -> OptionId? {
  option = try (try lanes.get(lane)).get(key_bit)
  if option / page_options == page { option } else { none }
}

spec fn Step.is_for(self, lanes: [List<OptionId>]) -> Bool {
  every lane in 0..lane_count {
    if wanted(lanes, lane, @page, @key_bit) is some(option) {
      @bytes[lane] == option % 64 + option / 512 % 2 * 128
        and @masks[lane] == 1 << (option / 64 % 8)
    } else {
      @masks[lane] == 0
    }
  }
}

spec fn is_listed(needed: [(u32, KeyBit)], options: [OptionId]) -> Bool {
  every at, option in options {
    any pair in needed { pair.0 == option / page_options and pair.1 == at }
  }
}

spec fn is_found(lanes: [List<OptionId>], lane: Int, step: Step, car: [u32]) -> Bool {
  wanted(lanes, lane, step.page, step.key_bit) is some(option) and has_option(car, option)
}

spec fn Step.finds(self, page: Page, lane: Int) -> Bool {
  require 0 <= lane < lane_count

  page[@bytes[lane] / 128][@bytes[lane] % 64] & @masks[lane] != 0
}

proof fn finds_options(step: Step, lanes: [List<OptionId>], car: OptionSet) {
  require step.is_for(lanes)
  claim if step.page < car.pages.size {
    every lane in 0..lane_count {
      step.finds(car.pages[step.page], lane) == is_found(lanes, lane, step, car.car)
    }
  }
}

spec fn is_block_for(lanes: [List<OptionId>], words: [List<OptionId>], number: Int) -> Bool {
  lanes.size == lane_count and every lane, options in lanes {
    every bit in 0..8 {
      options.get(bit)
        == (words.get(number * words_per_block + lane / 4) else []).get(lane % 4 * 8 + bit)
    }
  }
}

proof fn bits_of_word(bytes: Lanes, k: Int) {
  require 0 <= k < words_per_block
  claim every bit in 0..32 {
    word_has(bytes.load_le32(k * 4), bit) == (bit_of(bytes[k * 4 + bit / 8], bit % 8) == 1)
  }
}

pub proof fn word_is_short(word: u32, examined: [OptionId], car: [u32]) {
  require is_word(word, examined, 0, car), examined.size <= 16
  claim word < 1 << examined.size
}

// Cars that have the same combination of the examined options have the same key.
//
// Nothing calls this, but keep it. A Family only claims that it evaluates its rules once for each
// key, and this is what makes that once for each combination, as NOTES.md requires.
pub proof fn one_key_for_each_combination(
  examined: [OptionId],
  key: [u32],
  car: [u32],
  other_key: [u32],
  other_car: [u32],
) {
  require is_key(key, examined, car), is_key(other_key, examined, other_car)
  claim (key == other_key)
    == every option in examined { has_option(car, option) == has_option(other_car, option) }

  if key == other_key {
    prove every at, option in examined {
      has_option(car, option) == key_has(key, at)
        and has_option(other_car, option) == key_has(key, at)
    }
  } else if every option in examined { has_option(car, option) == has_option(other_car, option) } {
    prove every at, word in key { word == other_key[at] } by { same_bits(word, other_key[at]) }
  }
}

proof fn same_bits(a: u32, b: u32) {
  require every bit in 0..32 { word_has(a, bit) == word_has(b, bit) }
  claim a == b by bits
}
