// Finds the rule that each family chooses for a car.
//
// Nearly every family has a narrow key and few rules, and its direct array is in the bank for its
// field's group. The others have tables of their own, and are looked up one at a time.
import masks
import ./answers { Answers }
import ./bank { Bank, Member }
import ./choices { Car, Record }
import ./decision { Choice, Decision }
import ./fittings { Fittings, TileKeys, tile_size }
import ./keys { OptionSet, WideSqueezer, words_for }
import ./layout { Field, Place, lane_count }
import ./rules { OptionId }

// A family's rules never change, so its answers can't go stale. An edit makes a new Family.
pub type Family {
  pub readonly decision: Decision,
  pub readonly field: Field,
  pub readonly evaluations: Int = 0,
  answers: Answers?,  // This is none once they've moved to a bank.
}

pub fn Family.new(take decision: Decision, field: Field) -> Family {
  answers = Answers.new(decision.examined.size, decision.choice_count)
  Family { decision, field, answers }
}

pub fn Family.is_direct(self) -> Bool { @answers is none or @answers is some(:direct(_)) }

// Returns the lane where its array belongs, or none if it keeps its own table.
fn Family.bank_lane(self) -> u32? {
  if @field.place is :lane(lane) and @is_direct() { lane } else { none }
}

fn Family.evaluate(edit self, key: [u32]) -> Choice {
  @evaluations += 1
  @decision.choose(key)
}

inline fn Family.choose(edit self, key: [u32]) -> Choice {
  edit answers = @answers else panic("a family in a bank is looked up there")
  if answers.get(key) is some(choice) { return choice }
  choice = @decision.choose(key)
  answers.put(key, choice)
  @evaluations += 1
  choice
}

// Returns each car's choice in a family that's not yet in a catalog, or zero for a spare number.
pub fn Family.classify_all(edit self, cars: Fittings, car_count: Size) -> List<Choice> {
  var by_car = List.filled(car_count, u32(0))
  var found = TileKeys.new(@decision.examined.size)
  for tile in 0..cars.tile_count() {
    cars.squeeze(tile, @decision.examined, edit found)
    for k in 0..tile_size {
      if found.has(k) { by_car[tile * tile_size + k] = @choose(found.key(k)) }
    }
  }

  by_car
}

// Where to find a family that has its own table, its key and its field.
type Loner { family: u32, key_start: u32, key_end: u32, place: Place }

inline fn Loner.key_in(self, keys: [u32]) -> [u32] { keys[@key_start..@key_end] }

pub type Catalog {
  pub readonly families: Map<Text, Family> = Map(),
  banks: List<Bank?> = [],  // For each group of fields.
  family_in_lane: List<u32> = [],
  loners: List<Loner> = [],
  squeezer: WideSqueezer = WideSqueezer.new([]),  // For the loners.
  record: Record = Record {},
}

pub fn Catalog.new() -> Catalog { Catalog {} }

// Drops the named families, and adds others. `blank` has to have the fields of them all.
pub fn Catalog.replace(
  edit self,
  dropped: [Text],
  take added: List<(Text, Family)>,
  take blank: Record,
) {
  var changed_lanes = dropped.filter_map(name => @families.swap_remove(name)?.bank_lane())
  for (name, family) in take added {
    if family.bank_lane() is some(lane) { changed_lanes.push(lane) }
    @families.put(name, family)
  }

  @record = blank
  @banks.grow_to(@record.lanes.size, none)
  @family_in_lane.grow_to(@banks.size * lane_count, 0)
  var members = List.filled(@banks.size, List<Size>()), loners = List<Size>()
  for position in 0..@families.size {
    if @families.value_at(position).bank_lane() is some(lane) {
      @family_in_lane[lane] = u32(position)
      members[lane / lane_count].push(position)
    } else {
      loners.push(position)
    }
  }

  for group in Set.of(changed_lanes.map(lane => lane / lane_count)) {
    @banks[group] = @make_bank(members[group])
    for position in members[group] { @families.value_at(position).answers = none }
  }

  @list_loners(loners)
}

// Copies these families' arrays, whether they have their own or are in a bank already.
fn Catalog.make_bank(self, positions: [Size]) -> Bank? {
  if positions.is_empty() { return none }
  var members = List.filled(lane_count, Member.blank())
  for position in positions {
    family = @families.value_at(position)
    lane = family.bank_lane() else panic("only these families are members")
    members[lane % lane_count] = Member {
      examined: family.decision.examined,
      answers: @array_of(family),
    }
  }

  Bank.new(members)
}

fn Catalog.array_of(self, family: Family) -> List<u8> {
  if family.answers is some(:direct(array)) {
    return array.map(stored => if stored == 0 { bank.unknown } else { u8(stored - 1) })
  }

  @banked_answers(family)
}

fn Catalog.banked_answers(self, family: Family) -> List<u8> {
  lane = family.bank_lane() else panic("its answers are in a bank")
  home = @banks[lane / lane_count] else panic("a group with a member has a bank")
  home.answers_of(lane % lane_count, family.decision.examined.size)
}

fn Catalog.list_loners(edit self, positions: [Size]) {
  var words = List<List<OptionId>>()
  @loners.clear()
  for position in positions {
    family = @families.value_at(position)
    examined = family.decision.examined
    key_start = u32(words.size)
    for word in 0..words_for(examined.size) { words.push(keys.some_of(examined, word * 32, 32)) }
    @loners.push(Loner {
      family: u32(position),
      key_start,
      key_end: u32(words.size),
      place: family.field.place,
    })
  }

  @squeezer = WideSqueezer.new(words)
}

// Returns the car's choice in each family.
pub fn Catalog.classify(edit self, car: OptionSet) -> edit Record {
  @squeezer.squeeze(car)
  @choose_in_banks(car)
  for loner in @loners {
    choice = @families.value_at(loner.family).choose(loner.key_in(@squeezer.keys))
    @record.set(loner.place, choice)
  }

  @record
}

simd fn Catalog.choose_in_banks(edit self, car: OptionSet) {
  // A hash table's slot is seldom in the cache. Asking for a few before each bank hides the waits.
  share = @loners.size.ceil_div(max(1, @banks.size))
  for group, edit entry in @banks {
    for loner in @loners[min(group * share, @loners.size)..].first_items(share) {
      if @families.value_at(loner.family).answers is some(answers) {
        answers.prefetch(loner.key_in(@squeezer.keys))
      }
    }

    if edit entry is some(home) {
      wanted = home.keys_of(car)
      var chosen = home.look_up(wanted)
      var new_lanes = masks.bitmask_x64(k => chosen[k] == bank.unknown)
      while new_lanes != 0 {
        k = masks.first_set_bit(new_lanes)
        chosen[k] =
          u8(@families.value_at(@family_in_lane[group * lane_count + k]).evaluate([wanted.at(k)]))
        home.remember(k, wanted.at(k), chosen[k])
        new_lanes = masks.clear_first_set_bit(new_lanes)
      }

      @record.lanes[group] = chosen
    }
  }
}

// Visits each car that matches none of a family's rules, with its key.
pub inline fn Catalog.each_gap(self, family: Family, cars: Fittings, visit: fn(Car, [u32])) {
  array = if family.answers is none { @banked_answers(family) } else { List<u8>() }
  var found = TileKeys.new(family.decision.examined.size)
  for tile in 0..cars.tile_count() {
    cars.squeeze(tile, family.decision.examined, edit found)
    for k in 0..tile_size {
      if not found.has(k) { continue }
      key = found.key(k)
      choice = if family.answers is some(answers) { answers.get(key) } else { u32(array[key[0]]) }
      if choice == family.decision.no_match { visit(u32(tile * tile_size + k), key) }
    }
  }
}
