// Holds the direct arrays of up to 64 families side by side, and looks a car up in them all at
// once.
import ./choices { Lanes, lane_count }
import ./decision { Choice }
import ./keys { OptionSet, Squeezer }
import ./rules { OptionId }

// Stands for a key that has no answer yet. A field in a group has far fewer choices than this.
pub const unknown: u8 = 255

// A family's array has an item for each key.
pub data Member { lane: Size, examined: [OptionId], answers: [u8] }

pub type Bank {
  low_bytes: Squeezer,
  high_bytes: Squeezer,
  starts: [u32; lane_count],
  answers: List<u8>,
}

pub fn Bank.new(members: [Member]) -> Bank {
  require members.all(it => it.examined.size <= 16 and it.answers.size == 1 << it.examined.size)

  // A lane that has no member always finds the first item, which is zero.
  var answers = List.filled(1, u8(0)), starts = [u32(0); lane_count]
  var low = List<[OptionId]>.filled(lane_count, []), high = List<[OptionId]>.filled(lane_count, [])
  answers.reserve_exact(members.sum(member => member.answers.size))
  for member in members {
    starts[member.lane] = u32(answers.size)
    answers.extend(member.answers)
    low[member.lane] = member.examined.first_items(8)
    high[member.lane] = member.examined[low[member.lane].size..]
  }

  Bank { low_bytes: Squeezer.new(low), high_bytes: Squeezer.new(high), starts, answers }
}

pub fn Bank.answers_of(self, lane: Size, key_bits: Size) -> [u8] {
  @answers[@starts[lane]..][..1 << key_bits]
}

// Returns the car's choice in each lane. `evaluate` is given the lane and key of any that's new.
pub inline fn Bank.choose(edit self, car: OptionSet, evaluate: fn(Size, u32) -> Choice) -> Lanes {
  low = @low_bytes.squeeze(car)
  high = @high_bytes.squeeze(car)
  var positions = [u32(0); lane_count], chosen = [u8(0); lane_count], highest: u8 = 0
  for k in 0..lane_count { positions[k] = @starts[k] + ((u32(high[k]) << 8) | low[k]) }
  for k in 0..lane_count { chosen[k] = @answers[positions[k]] }
  for k in 0..lane_count { highest = max(highest, chosen[k]) }
  if highest < unknown { return chosen }

  while chosen.find(unknown) is some(k) {
    choice = evaluate(k, positions[k] - @starts[k])
    chosen[k] = u8.of(choice) else panic("a field in a group has few choices")
    @answers[positions[k]] = chosen[k]
  }

  chosen
}
