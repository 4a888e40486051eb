// Stores which options each car has, in the way that suits reading a few options of every car.
import masks
import ./choices { Car }
import ./keys { words_for }
import ./rules { OptionId }

const tile_size = 64

// How many tiles ahead to ask for the words that will be read.
const prefetch_distance = 4

// A tile has 64 cars, with a bit for each in every word. Past its last word there are only zeros.
// The bits of a car that was removed are left until its number is next used.
type Tile { cars: u64 = 0, removed: u64 = 0, by_option: List<u64> = [] }

pub type Fittings { tiles: List<Tile> = [] }

pub fn Fittings.new() -> Fittings { Fittings {} }

// The car's number has to be one that isn't in use.
pub simd fn Fittings.add(edit self, car: Car, options: [u32]) {
  @tiles.grow_to(car / tile_size + 1, Tile {})
  edit tile = @tiles[car / tile_size]
  word_count = Int(options.max() else 0) + 1
  if tile.by_option.size < word_count {
    tile.by_option.reserve_exact(word_count.round_up(64) - tile.by_option.size)
    tile.by_option.grow_to(word_count.round_up(64), 0)
  }

  bit = u64(1) << (car % tile_size)
  if tile.removed & bit != 0 {
    for edit word in tile.by_option { word &= ~bit }
  }

  tile.cars |= bit
  for option in options { tile.by_option[option] |= bit }
}

pub fn Fittings.remove(edit self, car: Car) {
  edit tile = @tiles[car / tile_size]
  bit = u64(1) << (car % tile_size)
  tile.cars &= ~bit
  tile.removed |= bit
}

// Visits every car in order, with its key for these options.
pub inline fn Fittings.each_key(self, examined: [OptionId], visit: fn(Car, [u32])) {
  key_words = words_for(examined.size)
  var keys = List.filled(tile_size * key_words, u32(0))
  for number, tile in @tiles {
    if @tiles.get(number + prefetch_distance) is some(later) {
      for option in examined { later.by_option.prefetch(option) }
    }

    tile.squeeze(examined, edit keys)
    var cars = tile.cars
    while cars != 0 {
      k = masks.first_set_bit(cars)
      visit(u32(number * tile_size + k), keys.chunk(k, key_words))
      cars = masks.clear_first_set_bit(cars)
    }
  }
}

// Sets `keys` to each car's key, one after another.
simd fn Tile.squeeze(self, examined: [OptionId], edit keys: [u32]) {
  key_words = keys.size / tile_size
  for word in 0..key_words {
    var words = [u32(0); tile_size]
    for at in word * 32..min(word * 32 + 32, examined.size) {
      cars = @by_option.get(examined[at]) else 0
      bit = u32(1) << (at % 32)
      for k in 0..tile_size {
        words[k] |= if (cars >> k) & 1 == 1 { bit } else { 0 }
      }
    }

    if key_words == 1 {
      keys.copy_from(words)
    } else {
      for k in 0..tile_size { keys[k * key_words + word] = words[k] }
    }
  }
}
