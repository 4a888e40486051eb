import random

// A tally with one field of four values, whose slots these tests read.
type Small { tally: Tally, field: Field }

fn Small.new() -> Small {
  var tally = Tally.new()
  field = tally.take_field(4)
  Small { tally, field }
}

fn Small.add(edit self, day: Int, choice: Choice) -> Car {
  var record = @tally.blank_record()
  record.set(@field.place, choice)
  @tally.add_car(day, record)
}

fn Small.counts(self, first: Int, last: Int) -> List<u32> {
  counts = @tally.counts_between(first, last)
  List.filled_by(4, choice => counts[@field.slot(u32(choice))])
}

// Returns how many cars have each value, added up day by day.
fn Small.totals(self) -> List<Int> {
  List.filled_by(4, choice => {
    List.filled_by(8, day => @tally.count_on(day, @field.slot(u32(choice)))).sum()
  })
}

test "no move changes what the days add up to" (cars: List<(u8, u8)>, moves: List<(u8, u8)>) {
  var small = Small.new()
  for number in 0..150 { _ = small.add(number % 2, u32(number % 3)) }
  for (day, choice) in cars { _ = small.add(day % 8, choice % 4) }
  totals = small.totals()
  for (car, day) in moves.repeat(8) {
    small.tally.move_car(u32(car % small.tally.car_count()), day % 8)
    expect small.totals() == totals
  }
}

test "counts are right however many cars are waiting, and as records are used again" {
  var small = Small.new(), rng = random.new(each(1, 2)), cars = Map<Car, (Int, Choice)>()
  for step in 0..1500 {
    (day, choice) = (rng.below(3), u32(rng.below(4)))
    if cars.size < 200 {
      cars[small.add(day, choice)] = (day, choice)
    } else if step % 50 == 0 {
      by_car = List.filled_by(small.tally.car_count(), _ => u32(rng.below(4)))
      small.tally.rewrite(small.field, by_car)
      for car, edit entry in cars { entry.1 = by_car[car] }
    } else {
      car = cars.key_at(rng.below(cars.size))
      if step % 5 == 0 {
        small.tally.remove_car(car)
        cars.swap_remove(car)
      } else {
        small.tally.move_car(car, day)
        cars[car].0 = day
      }
    }

    for last in day..3 {
      expected = cars.count((_, (on, chosen)) => day <= on <= last and chosen == choice)
      expect small.counts(day, last)[choice] == expected
      if last == day {
        expect small.tally.count_on(day, small.field.slot(choice)) == expected
      }
    }
  }

  expect small.tally.car_count() <= 204
}

// There are more days than can be due at once, and their sizes wander on both sides of a batch's.
test "counts are right as many days become busy, empty and busy again" {
  set_time_limit(120s)

  var small = Small.new(), rng = random.new(each(1, 2)), cars = Map<Car, (Int, Choice)>()
  for _ in 0..6 {
    wanted = List.filled_by(80, _ => [0, 1, 47, 48, 49, 63, 64, 65][rng.below(8)])
    var sizes = List.filled(80, 0)
    for car, (day, choice) in copy cars {
      other = rng.below(80)
      if sizes[day] < wanted[day] {
        sizes[day] += 1
      } else if sizes[other] < wanted[other] {
        small.tally.move_car(car, other)
        cars[car] = (other, choice)
        sizes[other] += 1
      } else {
        small.tally.remove_car(car)
        cars.swap_remove(car)
      }
    }

    by_car = List.filled_by(small.tally.car_count(), _ => u32(rng.below(4)))
    small.tally.rewrite(small.field, by_car)
    for car, edit entry in cars { entry.1 = by_car[car] }
    for size in 0..65 {
      for day in 0..80 {
        choice = u32(rng.below(4))
        if sizes[day] <= size < wanted[day] { cars[small.add(day, choice)] = (day, choice) }
      }
    }

    var expected = List.filled(80, List.filled(4, u32(0)))
    for _, (day, choice) in cars { expected[day][choice] += 1 }
    expect List.filled_by(80, day => small.counts(day, day)) == expected
    expect small.counts(0, 79) == List.filled_by(4, at => u32(expected.sum(it => Int(it[at]))))
  }
}
