// Finds the rule that each family chooses for a car.
import ./answers { Answers }
import ./choices { Field, Record }
import ./decision { Choice, Decision }
import ./keys { OptionSet, WideSqueezer, words_for }
import ./rules { OptionId, Rule }

// A family's rules never change, so its answers can't go stale. An edit makes a new Family.
pub type Family {
  pub readonly rules: List<Rule>,
  pub readonly decision: Decision,
  pub readonly field: Field,
  pub readonly answers: Answers,
  pub readonly evaluations: Int = 0,
}

pub fn Family.new(take rules: List<Rule>, take decision: Decision, field: Field) -> Family {
  Family {
    rules,
    answers: Answers.new(decision.examined.size, decision.choice_count),
    decision,
    field,
  }
}

pub inline fn Family.choose(edit self, key: [u32]) -> Choice {
  @answers.get(key) else @evaluate(key)
}

fn Family.evaluate(edit self, key: [u32]) -> Choice {
  choice = @decision.choose(key)
  @answers.put(key, choice)
  @evaluations += 1
  choice
}

// Where to find a family and its key.
type Place { family: u32, key_start: u32, key_end: u32 }

inline fn Place.key_in(self, keys: [u32]) -> [u32] { keys[@key_start..@key_end] }

pub type Catalog {
  pub readonly families: Map<Text, Family> = Map(),
  squeezer: WideSqueezer = WideSqueezer.new([]),
  direct: List<Place> = [],
  hashed: List<Place> = [],
  record: Record = Record {},
}

pub fn Catalog.new() -> Catalog { Catalog {} }

// Drops the named families, and adds others. `blank` has to have the fields of them all.
pub fn Catalog.replace(
  edit self,
  dropped: [Text],
  take added: List<(Text, Family)>,
  take blank: Record,
) {
  for name in dropped { @families.swap_remove(name) }
  for (name, family) in take added { @families.put(name, family) }

  @record = blank
  var layouts = List<[OptionId]>(), key_start: u32 = 0
  @direct.clear()
  @hashed.clear()
  for position in 0..@families.size {
    family = @families.value_at(position)
    layouts.push(family.decision.examined)
    key_end = u32(key_start + words_for(family.decision.examined.size))
    place = Place { family: u32(position), key_start, key_end }
    key_start = key_end
    if family.answers is :direct(_) { @direct.push(place) } else { @hashed.push(place) }
  }

  @squeezer = WideSqueezer.new(layouts)
}

// Returns the car's choice in each family.
pub fn Catalog.classify(edit self, car: OptionSet) -> edit Record {
  @squeezer.squeeze(car)

  // A hash table's slot is seldom in the cache. Asking for all of them first lets the waits overlap
  // each other and the work on the direct arrays.
  for place in @hashed {
    @families.value_at(place.family).answers.prefetch(place.key_in(@squeezer.keys))
  }

  choose_all(edit @families, @direct, @squeezer.keys, edit @record)
  choose_all(edit @families, @hashed, @squeezer.keys, edit @record)
  @record
}

fn choose_all(edit families: Map<Text, Family>, places: [Place], keys: [u32], edit record: Record) {
  for place in places {
    edit family = families.value_at(place.family)
    choice = family.choose(place.key_in(keys))
    record.set(family.field.place, choice)
  }
}
