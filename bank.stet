// Holds the direct arrays of up to 64 families side by side, and looks a car up in them all at
// once.
part proofs/bank

import ./bit_counts { bit_of }
import ./keys { OptionSet, Squeezer, is_byte, is_word, word_has }
import ./layout { Lanes, lane_count }
import ./rules { OptionId }

// Stands for a key that has no answer yet. A field in a group has far fewer choices than this.
pub const unknown: u8 = 255

// A family's array has an item for each key.
pub data Member { examined: List<OptionId>, answers: List<u8> }

// Stands in a lane that has no family, and always finds a zero.
pub fn Member.blank() -> Member { Member { examined: [], answers: [0] } }

// With keys up to this wide, it's quicker to pass over every key's answers, a vector at a time,
// than to look up each lane's.
const max_narrow_bits = 6

// A narrow bank has the lanes' answers for each key side by side. Any other has each lane's array
// in one piece, from its start.
pub type Bank {
  low_bytes: Squeezer,
  high_bytes: Squeezer,
  is_narrow: Bool,
  starts: [u32; lane_count],
  answers: List<u8>,
  pub readonly examined: ProofOnly<List<List<OptionId>>>,
}
  claim @examined.size == lane_count, every options in @examined { options.size <= 16 }
  claim is_half(@low_bytes.lanes, @examined, 0), is_half(@high_bytes.lanes, @examined, 8)
  // No two lanes share an answer.
  claim if @is_narrow {
    @answers.size % (8 * lane_count) == 0 and every options in @examined {
      options.size <= max_narrow_bits and lane_count << options.size <= @answers.size
    }
  } else {
    are_apart(@starts, @examined, lane_count, @answers.size)
  }

// What a lane remembers for a key.
pub spec fn Bank.answer(self, lane: Int, key: Int) -> u8 {
  if not 0 <= lane < lane_count { return unknown }
  @answers.get(if @is_narrow { lane + key * lane_count } else { @starts[lane] + key }) else unknown
}

pub spec fn Bank.has_key(self, lane: Int, key: Int) -> Bool {
  0 <= lane < lane_count and 0 <= key < 1 << @examined[lane].size
}

pub fn Bank.new(members: [Member]) -> Bank {
  require members.size == lane_count
  require members.all(it => it.examined.size <= 16 and it.answers.size == 1 << it.examined.size)
  claim every lane, member in members {
    result.examined[lane] == member.examined
      and every key, answer in member.answers { result.answer(lane, key) == answer }
  }

  widest = members.map(member => member.examined.size).max() else 0
  is_narrow = widest <= max_narrow_bits
  var starts = [u32(0); lane_count]
  answers = if is_narrow {
    side_by_side(members, max(3, widest))
  } else {
    end_to_end(members, edit starts)
  }

  Bank {
    low_bytes: Squeezer.new(members.map(member => keys.some_of(member.examined, 0, 8))),
    high_bytes: Squeezer.new(members.map(member => keys.some_of(member.examined, 8, 8))),
    is_narrow,
    starts,
    answers,
    examined: proof_only(members.map(member => member.examined)),
  }
}

fn side_by_side(members: [Member], key_bits: Size) -> List<u8> {
  require members.size == lane_count, key_bits <= max_narrow_bits
  claim result.size == lane_count << key_bits
  claim every at, answer in result {
    answer == (members[at % lane_count].answers.get(at / lane_count) else 0)
  }

  List.filled_by(
    lane_count << key_bits,
    at => members[at % lane_count].answers.get(at / lane_count) else 0,
  )
}

fn end_to_end(members: [Member], edit starts: [u32; lane_count]) -> List<u8> {
  require members.size == lane_count
  proved require every member in members { member.answers.size == 1 << member.examined.size }
  claim are_apart(starts, members.map(member => member.examined), lane_count, result.size)
  claim every lane, member in members {
    every key, answer in member.answers { result.get(starts[lane] + key) == answer }
  }

  var answers = List<u8>()
  answers.reserve_exact(members.sum(member => member.answers.size))
  for next, added in members {
    starts[next] = u32(answers.size)
    answers.extend(added.answers)
  }

  answers
}

inline fn Bank.position(self, lane: Size, key: Size) -> Size {
  if @is_narrow { lane + key * lane_count } else { @starts[lane] + key }
}

pub inline fn Bank.answer_for(self, lane: Size, key: Size) -> u8 {
  require lane < lane_count
  claim result == @answer(lane, key)

  @answers[@position(lane, key)]
}

pub fn Bank.answers_of(self, lane: Size, key_bits: Size) -> List<u8> {
  require lane < lane_count
  claim result.size == 1 << key_bits, every key, answer in result { answer == @answer(lane, key) }

  List.filled_by(1 << key_bits, key => @answer_for(lane, key))
}

// A car's key in each lane.
pub type LaneKeys { low: Lanes, high: Lanes }

pub inline fn LaneKeys.at(self, lane: Size) -> u32 {
  require lane < lane_count

  (u32(@high[lane]) << 8) | @low[lane]
}

pub inline fn Bank.keys_of(self, car: OptionSet) -> LaneKeys {
  claim every lane in 0..lane_count {
    is_word(result.at(lane), @examined[lane], 0, car.car) and @has_key(lane, result.at(lane))
  }

  found = LaneKeys { low: @low_bytes.squeeze(car), high: @high_bytes.squeeze(car) }
  prove every lane in 0..lane_count {
    is_word(found.at(lane), @examined[lane], 0, car.car) and @has_key(lane, found.at(lane))
  } by {
    prove is_byte(found.low[lane], @examined[lane], 0, car.car),
      is_byte(found.high[lane], @examined[lane], 8, car.car)
    bits_of_key(found, lane)
    keys.word_is_short(found.at(lane), @examined[lane], car.car)
  }

  found
}

// Returns what each lane remembers for its key.
pub inline fn Bank.look_up(self, wanted: LaneKeys) -> Lanes {
  proved require every lane in 0..lane_count { @has_key(lane, wanted.at(lane)) }
  claim every lane, answer in result { answer == @answer(lane, wanted.at(lane)) }

  if @is_narrow { select(@answers, wanted.low) } else { @gather(wanted) }
}

pub inline fn Bank.remember(edit self, lane: Size, key: u32, answer: u8) {
  proved require @has_key(lane, key)
  claim @examined == old @examined
  claim every other in 0..lane_count {
    every at: u32 {
      if @has_key(other, at) {
        @answer(other, at)
          == if other == lane and at == key { answer } else { (old self).answer(other, at) }
      }
    }
  }

  @answers[@position(lane, key)] = answer
}

inline fn Bank.gather(self, wanted: LaneKeys) -> Lanes {
  claim every lane, answer in result { @answers.get(@starts[lane] + wanted.at(lane)) == answer }

  var positions = [u32(0); lane_count], found = [u8(0); lane_count]
  for k in 0..lane_count { positions[k] = @starts[k] + wanted.at(k) }
  for k in 0..lane_count { found[k] = @answers[positions[k]] }
  found
}

// A key's low three bits choose among each eight keys' answers, and the rest say which eight.
inline fn select(answers: [u8], wanted: Lanes) -> Lanes {
  proved require answers.size % (8 * lane_count) == 0,
    every key in wanted { key * lane_count < answers.size }
  claim every lane, answer in result { answer == answers[lane + wanted[lane] * lane_count] }

  var found = [u8(0); lane_count]
  for number in 0..answers.size / (8 * lane_count) {
    invariant every lane, key in wanted {
      if key < number * 8 { found[lane] == answers[lane + key * lane_count] }
    }

    first_key = u8(number * 8)
    picked = pick_row(answers.chunk(number, 8 * lane_count), wanted)
    for k in 0..lane_count { found[k] = pick(wanted[k] >= first_key, found[k], picked[k]) }
  }

  found
}

inline fn pick_row(eight: [u8], wanted: Lanes) -> Lanes {
  require eight.size == 8 * lane_count
  claim every lane, answer in result { answer == eight[lane + wanted[lane] % 8 * lane_count] }

  var rows = [[u8(0); lane_count]; 8], picked = [u8(0); lane_count]
  for row in 0..8 {
    for k in 0..lane_count { rows[row][k] = eight[row * lane_count + k] }
  }

  for k in 0..lane_count {
    (a, b, c) = (wanted[k] & 1 != 0, wanted[k] & 2 != 0, wanted[k] & 4 != 0)
    lower = pick(b, pick(a, rows[0][k], rows[1][k]), pick(a, rows[2][k], rows[3][k]))
    upper = pick(b, pick(a, rows[4][k], rows[5][k]), pick(a, rows[6][k], rows[7][k]))
    picked[k] = pick(c, lower, upper)
  }

  picked
}

inline fn pick(bit: Bool, if_clear: u8, if_set: u8) -> u8 {
  if bit { if_set } else { if_clear }
}
