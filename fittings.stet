// Stores which options each car has, in the way that suits reading a few options of every car.
import ./choices { Car }
import ./keys { is_key, is_word, word_has, words_for }
import ./meaning { has_option }
import ./rules { OptionId }

pub const tile_size = 64

// How many tiles ahead to ask for the words that will be read.
const prefetch_distance = 4

// A tile has 64 cars, with a bit for each in every word. Past its last word there are only zeros.
// The bits of a car that was removed are left until its number is next used.
type Tile { cars: u64 = 0, removed: u64 = 0, by_option: List<u64> = [] }
  claim every k in 0..tile_size {
    has_bit(@cars, k) or has_bit(@removed, k) or every word in @by_option { not has_bit(word, k) }
  }

spec fn Tile.has(self, k: Int, option: Int) -> Bool {
  0 <= k < tile_size and @by_option.get(option) is some(word) and has_bit(word, k)
}

spec fn Tile.holds(self, k: Int, options: [u32]) -> Bool {
  every option: OptionId { @has(k, option) == has_option(options, option) }
}

pub type Fittings {
  tiles: List<Tile> = [],
  pub readonly options: ProofOnly<SpecMap<Int, List<u32>>> = proof_only(SpecMap<Int, List<u32>>()),
}
  // The tiles have just these cars, each with the options that it was last given.
  claim every car: Int {
    @options.has(car)
      == (car >= 0
        and @tiles.get(car / tile_size) is some(tile)
        and has_bit(tile.cars, car % tile_size))
  }
  claim every car: Int {
    if @options.get(car) is some(fitted) { @tiles[car / tile_size].holds(car % tile_size, fitted) }
  }

pub fn Fittings.new() -> Fittings {
  claim every car: Int { not result.options.has(car) }

  Fittings {}
}

pub fn Fittings.add(edit self, car: Car, options: [u32]) {
  proved require not @options.has(car)
  claim identical(@options, (old @options).with_entry(car, options))

  @tiles.grow_to(car / tile_size + 1, Tile {})
  @tiles[car / tile_size].add(car % tile_size, options)
  @options = proof_only(@options.with_entry(car, options))
}

simd fn Tile.add(edit self, k: Size, options: [u32]) {
  require k < tile_size
  proved require not has_bit(@cars, k)
  claim every j in 0..tile_size { has_bit(@cars, j) == (j == k or has_bit(old @cars, j)) }
  claim @holds(k, options)
  claim every j in 0..tile_size {
    every option: OptionId { j == k or @has(j, option) == (old self).has(j, option) }
  }

  word_count = Int(options.max() else 0) + 1
  if @by_option.size < word_count {
    @by_option.reserve_exact(word_count.round_up(64) - @by_option.size)
    @by_option.grow_to(word_count.round_up(64), 0)
  }

  bit = u64(1) << k
  if @removed & bit != 0 {
    for edit word in @by_option { word &= ~bit }
  }

  @cars |= bit
  for option in options { @by_option[option] |= bit }
}

pub fn Fittings.remove(edit self, car: Car) {
  claim identical(@options, (old @options).without(car))

  edit tile = @tiles[car / tile_size]
  bit = u64(1) << (car % tile_size)
  tile.cars &= ~bit
  tile.removed |= bit
  @options = proof_only(@options.without(car))
}

pub fn Fittings.tile_count(self) -> Size {
  claim every car: Int {
    if @options.has(car) { 0 <= car < result * tile_size }
  }

  @tiles.size
}

// The keys of one tile's cars, one after another.
pub type TileKeys { key_words: Size where it >= 1, cars: u64 = 0, words: List<u32> }
  claim @words.size == tile_size * @key_words

pub fn TileKeys.new(key_bits: Size) -> TileKeys {
  key_words = words_for(key_bits)
  TileKeys { key_words, words: List.filled(tile_size * key_words, u32(0)) }
}

pub inline fn TileKeys.has(self, k: Size) -> Bool {
  require k < tile_size

  (@cars >> k) & 1 == 1
}

pub inline fn TileKeys.key(self, k: Size) -> [u32] {
  require k < tile_size

  @words.chunk(k, @key_words)
}

// Sets `found` to the keys, for these options, of the cars from number `tile * tile_size` on.
pub fn Fittings.squeeze(self, tile: Size, examined: [OptionId], edit found: TileKeys) {
  require found.key_words == words_for(examined.size)
  claim every k in 0..tile_size {
    if @options.get(tile * tile_size + k) is some(car) {
      found.has(k) and is_key(found.key(k), examined, car)
    } else {
      not found.has(k)
    }
  }

  if @tiles.get(tile + prefetch_distance) is some(later) {
    for option in examined { later.by_option.prefetch(option) }
  }

  found.cars = @tiles[tile].cars
  @tiles[tile].squeeze(examined, found.key_words, edit found.words)
}

// Says whether this is one word of a car's key.
spec fn Tile.gives(self, value: u32, k: Int, examined: [OptionId], word: Int) -> Bool {
  every bit in 0..32 {
    word_has(value, bit) == (examined.get(word * 32 + bit) is some(option) and @has(k, option))
  }
}

simd fn Tile.squeeze(self, examined: [OptionId], key_words: Size, edit keys: [u32]) {
  require keys.size == tile_size * key_words
  claim every k in 0..tile_size {
    every word in 0..key_words { @gives(keys[k * key_words + word], k, examined, word) }
  }

  for word in 0..key_words {
    words = @squeeze_word(examined, word)
    if key_words == 1 { keys.copy_from(words) } else { scatter(words, word, key_words, edit keys) }
  }
}

inline fn scatter(words: [u32; tile_size], word: Size, key_words: Size, edit keys: [u32]) {
  require keys.size == tile_size * key_words, word < key_words
  claim every k in 0..tile_size {
    every at in 0..key_words {
      keys[k * key_words + at] == if at == word { words[k] } else { (old keys)[k * key_words + at] }
    }
  }

  for k in 0..tile_size { keys[k * key_words + word] = words[k] }
}

inline fn Tile.squeeze_word(self, examined: [OptionId], word: Size) -> [u32; tile_size] {
  claim every k in 0..tile_size { @gives(result[k], k, examined, word) }

  var words = [u32(0); tile_size]
  for next in 0..min(32, examined.size - word * 32) {
    invariant every k in 0..tile_size {
      every bit in 0..32 {
        word_has(words[k], bit)
          == (bit < next and examined.get(word * 32 + bit) is some(option) and @has(k, option))
      }
    }

    cars = @by_option.get(examined[word * 32 + next]) else 0
    flag = u32(1) << next
    for k in 0..tile_size {
      words[k] |= if (cars >> k) & 1 == 1 { flag } else { 0 }
    }
  }

  words
}
