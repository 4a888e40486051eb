// Holds the direct arrays of up to 64 families side by side, and looks a car up in them all at
// once.
import masks
import ./decision { Choice }
import ./keys { OptionSet, Squeezer }
import ./layout { Lanes, lane_count }
import ./rules { OptionId }

// Stands for a key that has no answer yet. A field in a group has far fewer choices than this.
pub const unknown: u8 = 255

// A family's array has an item for each key.
pub data Member { lane: Size, examined: [OptionId], answers: [u8] }

// With keys up to this wide, it's quicker to pass over every key's answers, a vector at a time,
// than to look up each lane's.
const max_narrow_bits = 6

// A lane's answer for a key is at its start plus the key times `stride`. A narrow bank has the
// lanes' answers for each key side by side, and any other has each lane's array in one piece.
pub type Bank {
  low_bytes: Squeezer,
  high_bytes: Squeezer,
  starts: [u32; lane_count],
  stride: Size,
  answers: List<u8>,
}

pub fn Bank.new(members: [Member]) -> Bank {
  require members.all(it => it.examined.size <= 16 and it.answers.size == 1 << it.examined.size)

  // A lane that has no member always finds a zero.
  widest = members.map(member => member.examined.size).max() else 0
  is_narrow = widest <= max_narrow_bits
  size = if is_narrow {
    lane_count << max(3, widest)
  } else {
    1 + members.sum(it => it.answers.size)
  }

  stride = if is_narrow { lane_count } else { 1 }
  var answers = List.filled(size, u8(0)), starts = [u32(0); lane_count], next_start = 1
  var low = List.filled(lane_count, List<OptionId>()), high = copy low
  for member in members {
    start = if is_narrow { member.lane } else { next_start }
    next_start += member.answers.size
    starts[member.lane] = u32(start)
    for key, answer in member.answers { answers[start + key * stride] = answer }
    low[member.lane] = keys.some_of(member.examined, 0, 8)
    high[member.lane] = keys.some_of(member.examined, 8, 8)
  }

  Bank { low_bytes: Squeezer.new(low), high_bytes: Squeezer.new(high), starts, stride, answers }
}

pub fn Bank.answers_of(self, lane: Size, key_bits: Size) -> List<u8> {
  List.filled_by(1 << key_bits, key => @answers[@starts[lane] + key * @stride])
}

// Returns the car's choice in each lane. `evaluate` is given the lane and key of any that's new.
pub inline fn Bank.choose(edit self, car: OptionSet, evaluate: fn(Size, u32) -> Choice) -> Lanes {
  low = @low_bytes.squeeze(car)
  high = @high_bytes.squeeze(car)
  var chosen = if @stride == 1 { @look_up(low, high) } else { @select(low) }
  var new_lanes = masks.bitmask_x64(k => chosen[k] == unknown)
  while new_lanes != 0 {
    k = masks.first_set_bit(new_lanes)
    key = (u32(high[k]) << 8) | low[k]
    chosen[k] = u8(evaluate(k, key))
    @answers[@starts[k] + key * @stride] = chosen[k]
    new_lanes = masks.clear_first_set_bit(new_lanes)
  }

  chosen
}

inline fn Bank.look_up(self, low: Lanes, high: Lanes) -> Lanes {
  var positions = [u32(0); lane_count], found = [u8(0); lane_count]
  for k in 0..lane_count { positions[k] = @starts[k] + ((u32(high[k]) << 8) | low[k]) }
  for k in 0..lane_count { found[k] = @answers[positions[k]] }
  found
}

// A key's low three bits choose among each eight keys' answers, and the rest say which eight.
inline fn Bank.select(self, keys: Lanes) -> Lanes {
  var found = [u8(0); lane_count]
  for number in 0..@answers.size / (8 * lane_count) {
    eight = @answers.chunk(number, 8 * lane_count)
    first_key = u8(number * 8)
    var rows = [[u8(0); lane_count]; 8]
    for row in 0..8 {
      for k in 0..lane_count { rows[row][k] = eight[row * lane_count + k] }
    }

    for k in 0..lane_count {
      (a, b, c) = (keys[k] & 1 != 0, keys[k] & 2 != 0, keys[k] & 4 != 0)
      lower = pick(b, pick(a, rows[0][k], rows[1][k]), pick(a, rows[2][k], rows[3][k]))
      upper = pick(b, pick(a, rows[4][k], rows[5][k]), pick(a, rows[6][k], rows[7][k]))
      found[k] = pick(keys[k] >= first_key, found[k], pick(c, lower, upper))
    }
  }

  found
}

inline fn pick(bit: Bool, if_clear: u8, if_set: u8) -> u8 {
  if bit { if_set } else { if_clear }
}
