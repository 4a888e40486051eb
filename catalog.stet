// Finds the rule that each family chooses for a car.
//
// Nearly every family has a narrow key and few rules, and its direct array is in the bank for its
// field's group. The others have tables of their own, and are looked up one at a time.
part proofs/catalog

import masks
import ./bank { Bank, Member }
import ./choices { Record }
import ./decision { Choice }
import ./family { Family, is_some_key }
import ./keys { OptionSet, WideSqueezer, is_key, words_for }
import ./layout { Field, Lanes, Place, lane_count }
import ./meaning { first_match }
import ./ordering { is_distinct_by }
import ./rules { OptionId, Rule }

type Families = Map<Text, Family>

// Where to find a family that has its own table, its key and its field.
type Loner { family: u32, key_start: u32, key_end: u32, place: Place }

inline fn Loner.key_in(self, keys: [u32]) -> [u32] { keys[@key_start..@key_end] }

pub type Catalog {
  pub readonly families: Families = Map(),
  banks: List<Bank?> = [],         // For each group of fields.
  changed_groups: List<u32> = [],  // Those that have lost a member since they were arranged.
  family_in_lane: List<u32?> = [],
  loners: List<Loner> = [],
  squeezer: WideSqueezer = WideSqueezer.new([]),  // For the loners.
  pub readonly record: Record = Record {},
}
  claim are_apart(@families)
  // A bank has no answers for a family but those of its present rules.
  claim every _, member in @families { member.answers is not none or is_in_bank(member, @banks) }
  // No answer is forgotten, so none has to be worked out again.
  claim every _, member in @families {
    every key in member.evaluated { remembered(member, @banks, key) is not none }
  }

// The choice that's remembered for one of a family's keys, in its own table or in a bank.
spec fn remembered(member: Family, banks: [Bank?], key: [u32]) -> Int? {
  if member.answers is some(known) { return known.answer(key) }
  :lane(lane) = member.field.place else return none
  home = try (try banks.get(lane / lane_count))
  if key.size != 1 or not home.has_key(lane % lane_count, key[0]) { return none }
  answer = home.answer(lane % lane_count, key[0])
  if answer == bank.unknown { none } else { Int(answer) }
}

// Says whether the named family has the same rules, answers and count of evaluations in both.
pub spec fn Catalog.spares(self, earlier: Catalog, name: Text) -> Bool {
  was = earlier.families.get(name) else return not @families.has(name)
  @families.get(name) is some(now) and is_spared(now, @banks, was, earlier.banks)
}

spec fn is_spared(now: Family, banks: [Bank?], was: Family, earlier_banks: [Bank?]) -> Bool {
  identical(now.decision, was.decision)
    and now.field == was.field
    and identical(now.rules, was.rules)
    and now.evaluated == was.evaluated
    and every key: List<u32> {
      remembered(now, banks, key) == remembered(was, earlier_banks, key)
    }
}

// What's fixed about a family.
pub data Plan { name: Text, rules: List<Rule>, field: Field, choice_count: Size }

pub spec fn plan_of(name: Text, member: Family) -> Plan {
  Plan {
    name,
    rules: member.rules,
    field: member.field,
    choice_count: member.decision.choice_count,
  }
}

pub spec fn Catalog.plans(self) -> List<Plan> {
  @families.entry_list().map(entry => plan_of(entry.key, entry.value))
}

pub spec fn Catalog.position_of(self, name: Text) -> Int {
  @families.entry_list().find_where(entry => entry.key == name) else -1
}

// Says whether every family can be found from its lane or among the loners.
pub spec fn Catalog.is_arranged(self) -> Bool {
  has_lanes(@families, @family_in_lane)
    and has_loners(@families, @loners, @squeezer.words)
    and every _, member in @families { member.bank_lane() is none or member.answers is none }
}

pub fn Catalog.new() -> Catalog {
  claim result.families.is_empty(), result.is_arranged()

  Catalog {}
}

// Discards a family and its answers. The catalog then has to be arranged before it's used.
pub fn Catalog.remove(edit self, name: Str) -> Family {
  claim (old @families).get(name) is some(was) and identical(result, was), not @families.has(name)
  claim (old self).plans().get((old self).position_of(name)) is some(plan)
    and identical(plan, plan_of(name, result))
  claim identical(@plans(), (old self).plans().swap_removed((old self).position_of(name)))
  claim every other: Text { other == name or @spares(old self, other) }

  removed = @families.swap_remove(name) else panic("only a family that's there is removed")
  if removed.bank_lane() is some(lane) { @changed_groups.push(lane / lane_count) }
  removed
}

// The catalog has to be arranged before it's next used.
pub fn Catalog.add(edit self, name: Text, take added: Family) {
  require not @families.has(name)
  proved require added.answers is not none,
    every plan in @plans() { plan.field.place != added.field.place }
  claim identical(@plans(), (old self).plans() + [plan_of(name, added)])
  claim every other: Text { other == name or @spares(old self, other) }
  claim @families.get(name) is some(member) and identical(member, added)

  @families.put(name, added)
}

// Moves new arrays into banks, and notes where each family is. `blank` has to have all their
// fields.
pub fn Catalog.arrange(edit self, take blank: Record) {
  claim @is_arranged(), identical(@plans(), (old self).plans())
  claim every name: Text { @spares(old self, name) }

  @record = blank
  @banks.grow_to(@record.lanes.size, none)
  @family_in_lane = list_lanes(@families, @banks.size)
  var changed = List.filled(@banks.size, false)
  for group in @changed_groups.take() { changed[group] = true }
  for at in 0..@families.size {
    invariant changed.size == @banks.size and every i in 0..at {
      member = @families.entry_list()[i].value
      if member.bank_lane() is some(lane) {
        member.answers is none or changed.get(lane / lane_count) == true
      }
    }

    member = @families.value_at(at)
    if member.bank_lane() is some(lane) and member.answers is not none {
      changed[lane / lane_count] = true
    }
  }

  for group, is_changed in changed {
    invariant @is_spared_from(old self),
      has_lanes(@families, @family_in_lane),
      @banks.size == changed.size
    invariant every entry in @families.entry_list() {
      if entry.value.bank_lane() is some(lane) {
        entry.value.answers is none
          or (lane / lane_count >= group and changed.get(lane / lane_count) == true)
      }
    }

    if is_changed { @remake_bank(group) }
  }

  (loners, words) = list_loners(@families)
  @loners = loners
  @squeezer = WideSqueezer.new(words)
}

fn list_lanes(families: Families, group_count: Size) -> List<u32?> {
  proved require are_apart(families)
  claim has_lanes(families, result), result.size == group_count * lane_count

  var family_in_lane = List<u32?>.filled(group_count * lane_count, none)
  for next in 0..families.size {
    invariant every at in 0..next {
      if families.entry_list()[at].value.bank_lane() is some(lane) {
        family_in_lane.get(lane) is some(some(position)) and position == at
      }
    }

    if families.value_at(next).bank_lane() is some(lane) { family_in_lane[lane] = u32(next) }
  }

  family_in_lane
}

// Copies a group's arrays into a new bank, whether they're the families' own or in the old one.
fn Catalog.remake_bank(edit self, group: Size) {
  proved require has_lanes(@families, @family_in_lane)
  claim @is_spared_from(old self),
    @family_in_lane == old @family_in_lane,
    @banks.size == old @banks.size
  claim every at, entry in @families.entry_list() {
    (entry.value.answers is none)
      == ((old @families).entry_list()[at].value.answers is none
        or (entry.value.bank_lane() is some(lane) and lane / lane_count == group))
  }

  positions = @family_in_lane.chunk(group, lane_count)
  var members = List.filled(lane_count, Member.blank()), has_members = false
  for k, position in positions {
    invariant members.size == lane_count and every j in 0..k {
      if positions[j] is some(at) {
        has_members and is_member(members[j], @families.entry_list()[at].value, @banks)
      }
    }

    if position is some(at) {
      members[k] = @member_for(at)
      has_members = true
    }
  }

  @banks[group] = if has_members { Bank.new(members) } else { none }
  for k, position in positions {
    invariant @families.size == old @families.size and every at, entry in @families.entry_list() {
      was = (old @families).entry_list()[at]
      entry.key == was.key
        and if was.value.bank_lane() is some(lane)
            and lane / lane_count == group
            and lane % lane_count < k {
              entry.value.is_moved(was.value)
            } else {
              identical(entry.value, was.value)
            }
    }

    if position is some(at) { @families.value_at(at).move_to_bank() }
  }

  prove every at, entry in @families.entry_list() {
    was = (old @families).entry_list()[at].value
    if was.bank_lane() is some(lane) and lane / lane_count == group {
      is_in_bank(entry.value, @banks) and is_spared(entry.value, @banks, was, old @banks)
    }
  } by {
    if (old @families).entry_list()[at].value.bank_lane() is some(lane)
        and lane / lane_count == group {
      prove positions[lane % lane_count] is some(position) and position == at
      moves_to_bank(
        entry.value,
        @banks,
        (old @families).entry_list()[at].value,
        old @banks,
        members[lane % lane_count],
        lane,
      )
    }
  }
}

fn Catalog.member_for(self, position: Size) -> Member {
  claim position < @families.size
    and is_member(result, @families.entry_list()[position].value, @banks)

  source = @families.value_at(position)
  lane = source.bank_lane() else panic("only these families are members")
  examined = source.decision.examined
  if source.answers is not none { return Member { examined, answers: source.array() } }
  home = @banks[lane / lane_count] else panic("a group with a member has a bank")
  Member { examined, answers: home.answers_of(lane % lane_count, examined.size) }
}

// Returns the loners, and the options in each word of their keys.
fn list_loners(families: Families) -> (List<Loner>, List<List<OptionId>>) {
  claim has_loners(families, result.0, result.1)

  var loners = List<Loner>(), words = List<List<OptionId>>()
  for next in 0..families.size {
    invariant every loner in loners { is_loner(loner, families, words) }

    member = families.value_at(next)
    if member.bank_lane() is not none { continue }
    key_start = u32(words.size)
    add_words(member.decision.examined, edit words)
    loners.push(Loner {
      family: u32(next),
      key_start,
      key_end: u32(words.size),
      place: member.field.place,
    })
  }

  (loners, words)
}

fn add_words(examined: [OptionId], edit words: List<List<OptionId>>) {
  claim (old words).is_prefix_of(words), has_words(words, old words.size, words.size, examined)

  words.append(
    List.filled_by(words_for(examined.size), word => keys.some_of(examined, word * 32, 32))
  )
}

// Sets `record` to the car's choice in each family.
pub fn Catalog.classify(edit self, car: OptionSet) {
  proved require @is_arranged()
  claim @is_arranged(), identical(@plans(), (old self).plans())
  claim every plan in @plans() {
    @record.choice(plan.field.place) == first_match(plan.rules, car.car)
  }

  claim every plan in @plans() { first_match(plan.rules, car.car) < plan.choice_count }

  @squeezer.squeeze(car)
  spec start = self
  @choose_in_banks(car)
  for next in 0..@loners.size {
    invariant @is_like(start)
    invariant every at, entry in @families.entry_list() {
      if entry.value.bank_lane() is not none or any i in 0..next { @loners[i].family == at } {
        is_chosen(@record, entry.value, car.car)
      }
    }

    loner = @loners[next]
    prove is_loner(loner, @families, @squeezer.words)
    prove is_key(
      loner.key_in(@squeezer.keys),
      @families.entry_list()[loner.family].value.decision.examined,
      car.car,
    )
    choice = @families.value_at(loner.family).choose(loner.key_in(@squeezer.keys))
    spec member = @families.entry_list()[loner.family].value
    proof decision.answer_is_first_match(
      member.decision,
      member.rules,
      loner.key_in(@squeezer.keys),
      car.car,
    )
    prove choice == first_match(member.rules, car.car)
    prove every at, entry in @families.entry_list() {
      (entry.value.field.place == loner.place) == (at == loner.family)
    }

    @record.set(loner.place, choice)
  }
}

simd fn Catalog.choose_in_banks(edit self, car: OptionSet) {
  proved require @is_arranged()
  claim @is_like(old self)
  claim every entry in @families.entry_list() {
    if entry.value.bank_lane() is not none { is_chosen(@record, entry.value, car.car) }
  }

  // A hash table's slot is seldom in the cache. Asking for a few before each bank hides the waits.
  share = @loners.size.ceil_div(max(1, @banks.size))
  for group in 0..@banks.size {
    invariant every entry in @families.entry_list() {
      if entry.value.bank_lane() is some(lane) and lane / lane_count < group {
        is_chosen(@record, entry.value, car.car)
      }
    }

    @prefetch(@loners[min(group * share, @loners.size)..].first_items(share))
    chosen = @choose_in_bank(group, car)
    @record.lanes[group] = chosen
  }
}

inline fn Catalog.prefetch(self, loners: [Loner]) {
  for loner in loners {
    if @families.value_at(loner.family).answers is some(known) {
      known.prefetch(loner.key_in(@squeezer.keys))
    }
  }
}

inline fn Catalog.choose_in_bank(edit self, group: Size, car: OptionSet) -> Lanes {
  proved require @is_arranged()
  claim @is_like(old self), identical(@record, old @record)
  claim every entry in @families.entry_list() {
    if entry.value.bank_lane() is some(lane) and lane / lane_count == group {
      result[lane % lane_count] == first_match(entry.value.rules, car.car)
    }
  }

  home = @banks[group] else return [0; lane_count]
  wanted = home.keys_of(car)
  var chosen = home.look_up(wanted)
  var new_lanes = masks.bitmask_x64(k => chosen[k] == bank.unknown)
  spec examined = home.examined
  prove every entry in @families.entry_list() {
    if entry.value.bank_lane() is some(lane) and lane / lane_count == group {
      entry.value.decision.answer([wanted.at(lane % lane_count)])
        == first_match(entry.value.rules, car.car)
    }
  } by {
    if entry.value.bank_lane() is some(lane) and lane / lane_count == group {
      decision.answer_is_first_match(
        entry.value.decision,
        entry.value.rules,
        [wanted.at(lane % lane_count)],
        car.car,
      )
    }
  }

  while new_lanes != 0 {
    invariant @is_like(old self), identical(@record, old @record)
    invariant @banks[group] is some(now) and now.examined == examined and every k in 0..lane_count {
      if has_bit(new_lanes, k) { now.answer(k, wanted.at(k)) == bank.unknown }
    }

    invariant every entry in @families.entry_list() {
      if entry.value.bank_lane() is some(lane) and lane / lane_count == group {
        has_bit(new_lanes, lane % lane_count)
          or chosen[lane % lane_count]
            == entry.value.decision.answer([wanted.at(lane % lane_count)])
      }
    }

    k = masks.first_set_bit(new_lanes)
    prove is_key([wanted.at(k)], examined[k], car.car)
    chosen[k] = @learn(group, k, wanted.at(k))
    new_lanes = masks.clear_first_set_bit(new_lanes)
  }

  chosen
}

// Evaluates a key that's new to one lane of a bank, and has the bank remember the answer.
fn Catalog.learn(edit self, group: Size, k: Size, key: u32) -> u8 {
  proved require @is_arranged()
  proved require @banks.get(group) is some(some(home))
    and home.has_key(k, key)
    and home.answer(k, key) == bank.unknown
    and is_some_key([key], home.examined[k])
  claim @is_like(old self), identical(@record, old @record)
  claim @banks[group] is some(now)
    and (old @banks)[group] is some(was)
    and now.examined == was.examined
    and every other in 0..lane_count {
      every at: u32 {
        if other != k and was.has_key(other, at) { now.answer(other, at) == was.answer(other, at) }
      }
    }

  claim every entry in @families.entry_list() {
    if entry.value.bank_lane() is some(lane) and lane == group * lane_count + k {
      result == entry.value.decision.answer([key])
    }
  }

  position =
    @family_in_lane[group * lane_count + k] else panic("a lane with no family has its answer")
  answer = u8(@families.value_at(position).evaluate([key]))
  if answer == bank.unknown { panic("a field in a group has few choices") }
  edit home = @banks[group] else panic("a group with a member has a bank")
  home.remember(k, key, answer)
  answer
}

// Returns the choice that's remembered for a scheduled car's key.
pub inline fn Catalog.recall(self, member: Family, key: [u32]) -> Choice {
  proved require any _, own in @families { identical(own, member) }
  proved require is_some_key(key, member.decision.examined)
  claim result == member.decision.answer(key)

  if member.answers is some(known) { return known.get(key) else panic("every car was classified") }
  lane = member.bank_lane() else panic("its answers are in a bank")
  home = @banks[lane / lane_count] else panic("a group with a member has a bank")
  prove every car: List<u32> {
    if is_key(key, member.decision.examined, car) { key[0] < 1 << member.decision.examined.size }
  } by {
    keys.word_is_short(key[0], member.decision.examined, car)
  }

  answer = home.answer_for(lane % lane_count, key[0])
  if answer == bank.unknown { panic("every car was classified") }
  answer
}
