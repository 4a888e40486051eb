import random

// These are on both sides of each number of choices at which a field is stored differently.
const choice_counts: List<Size> = [1, 2, 3, 4, 5, 8, 9, 16, 17, 32, 33, 256, 257, 1000]

test "fields of every width keep their values apart, and are counted in their own slots" {
  var rng = random.new(each(0..4)), choices = Choices.new()
  sizes = List.filled_by(200, _ => choice_counts[rng.below(choice_counts.size)])
  var values = sizes.map(size => List.filled_by(max_batch, _ => u32(rng.below(size))))

  // Half of the fields are there before the cars, and half come after them.
  var fields = sizes[..100].map(size => choices.take_field(size))
  for car in 0..max_batch {
    var record = choices.blank_record()
    for at, field in fields { record.set(field.place, values[at][car]) }
    choices.store(u32(car), record)
  }

  for at in 100..200 {
    fields.push(choices.take_field(sizes[at]))
    choices.rewrite(fields[at], values[at])
  }

  for at in 0..200 by 7 {
    values[at].reverse()
    choices.rewrite(fields[at], values[at])
  }

  cars = List.filled_by(max_batch, car => u32(car))
  var counts = List.filled(choices.slot_count(), u32(0))
  choices.count(cars, [], edit counts)
  choices.count(cars[..10], cars[..30], edit counts)
  for at, field in fields {
    for choice in Set.of(values[at]) {
      expect choices.count_in(field.slot(choice), cars) == values[at].count(it => it == choice)
      expected =
        values[at][..10].count(it => it == choice) + values[at][30..].count(it => it == choice)
      expect counts[field.slot(choice)] == expected
    }
  }
}

test "a field that's given back is used again, so that edits don't pile up" {
  var choices = Choices.new()
  size = each(2, 20, 500)
  choices.give_back(choices.take_field(size))
  slot_count = choices.slot_count()
  for _ in 0..200 { choices.give_back(choices.take_field(size)) }
  expect choices.slot_count() == slot_count
}

test "once there are cars, a few more fields don't take a whole stripe, but many do" {
  var choices = Choices.new()
  choices.store(0, choices.blank_record())
  for _ in 0..layout.few_loose_fields { expect choices.take_field(2).place is :loose(_) }
  expect choices.stripes.is_empty() and choices.columns.size == 2
  expect choices.take_field(2).place is :lane(_)
}
