// Stores the choice that each family made for each car, and counts those of a batch of cars.
//
// Each of the layout's stripes and columns is a list with an item for every car. So there can be
// more fields without moving the old ones, and rewriting a field reads just its own list.
part counting, proofs/choices

import masks
import ./bit_counts { BitCounts, bit_of }
import ./decision { Choice }
import ./layout { Field, Group, Lanes, Layout, Loose, Place, Shift, Slot, lane_count, window_start }

// The number of a car's record.
pub type Car = u32

// The most cars that can be counted in one call, which `bit_counts` has the digits for.
pub const max_batch = 64

// Rewriting a field waits for memory, and each core can wait for its own share.
const cars_per_thread = 16_384

// One car's choices, before they're packed.
pub data Record { lanes: List<Lanes> = [], loose: List<Choice> = [] }

// A field that the record doesn't have counts as zero.
pub spec fn Record.choice(self, place: Place) -> Int {
  match place {
    :lane(lane) => if lane / lane_count < @lanes.size {
      @lanes[lane / lane_count][lane % lane_count]
    } else {
      0
    }
    :loose(number) => @loose.get(number) else 0
  }
}

pub inline fn Record.set(edit self, place: Place, choice: Choice) {
  claim every other: Place {
    @choice(other) == if other == place { Int(choice) } else { (old self).choice(other) }
  }

  match place {
    :lane(lane) => @lanes[lane / lane_count][lane % lane_count] = u8(choice)
    :loose(number) => @loose[number] = choice
  }
}

pub type Choices {
  pub readonly layout: Layout = Layout.new(),
  pub readonly car_count: Size = 0,
  stripes: List<List<Lanes>> = [],
  columns: List<List<u64>> = [],
}
  claim @stripes.size == @layout.stripe_bits.size, @columns.size == @layout.column_bits.size
  claim every cells in @stripes { cells.size == @car_count }
  claim every words in @columns { words.size == @car_count }
  // A new field starts with zeros.
  claim every at, cells in @stripes {
    every cell in cells {
      every byte in cell { byte < 1 << @layout.stripe_bits[at] }
    }
  }
  claim every at, words in @columns {
    every word in words { word < 1 << @layout.column_bits[at] }
  }
  // So the rows above a group's height needn't be counted.
  claim every group in @layout.groups { is_below_height(group, @stripes[group.stripe]) }

spec fn is_below_height(group: Group, cells: [Lanes]) -> Bool {
  every cell in cells {
    every byte in cell { group.value_in(byte) < group.height }
  }
}

// A car's choice in one field. It's zero until there's such a car and such a field.
pub spec fn Choices.choice(self, car: Int, place: Place) -> Int {
  if not (0 <= car < @car_count and @layout.has_place(place)) { return 0 }
  match place {
    :lane(lane) => {
      group = @layout.groups[lane / lane_count]
      group.value_in(@stripes[group.stripe][car][lane % lane_count])
    }
    :loose(number) => @layout.loose[number].value_in(@columns[@layout.loose[number].column][car])
  }
}

// This is 1 if the car is counted in the slot, and otherwise 0.
pub spec fn Choices.share(self, car: Int, slot: Int) -> Int {
  claim 0 <= result <= 1

  Int(@choice(car, @layout.place_at(slot)) == @layout.choice_at(slot))
}

// How many of these cars are counted in the slot.
pub spec fn Choices.shares(self, cars: [Car], slot: Int) -> Int {
  cars.sum(car => @share(car, slot))
}

pub spec fn Choices.has_same_choices(self, other: Choices) -> Bool {
  @car_count == other.car_count and every car in 0..@car_count {
    every place: Place { @choice(car, place) == other.choice(car, place) }
  }
}

pub fn Choices.new() -> Choices { Choices {} }

pub fn Choices.slot_count(self) -> Size { @layout.slot_count() }

pub inline fn Choices.get(self, car: Car, place: Place) -> Choice {
  claim result == @choice(car, place)

  match place {
    :lane(lane) => {
      group = @layout.groups[lane / lane_count]
      group.value_in(@stripes[group.stripe][car][lane % lane_count])
    }
    :loose(number) => @layout.loose[number].value_in(@columns[@layout.loose[number].column][car])
  }
}

// Returns a field that isn't in use. It may still hold an earlier family's choices.
pub fn Choices.take_field(edit self, choice_count: Size) -> Field {
  claim @layout.has(result), choice_count <= 1 << result.bits, @layout.extends((old self).layout)
  claim not (old self).layout.taken.has(result.place)
  claim every place: Place {
    @layout.taken.has(place) == (place == result.place or (old self).layout.taken.has(place))
  }

  claim @has_same_choices(old self)

  spec before = self
  field = @layout.take_field(choice_count, @car_count > 0)
  if @stripes.size < @layout.stripe_bits.size {
    @stripes.push(List.filled(@car_count, [u8(0); lane_count]))
  }

  if @columns.size < @layout.column_bits.size { @columns.push(List.filled(@car_count, u64(0))) }
  prove every number, group in @layout.groups {
    every cell in @stripes[group.stripe] {
      every byte in cell {
        if number >= before.layout.groups.size { group.value_in(byte) == 0 }
      }
    }
  }

  prove every number, loose in @layout.loose {
    every word in @columns[loose.column] {
      if number >= before.layout.loose.size { loose.value_in(word) == 0 }
    }
  }

  field
}

// The field's values stay where they are, and are still counted, until it's next rewritten.
pub fn Choices.give_back(edit self, field: Field) {
  proved require @layout.has(field), @layout.taken.has(field.place)
  claim every place: Place {
    @layout.taken.has(place) == (place != field.place and (old self).layout.taken.has(place))
  }

  claim @layout.has_same_fields((old self).layout), @has_same_choices(old self)

  @layout.give_back(field)
}

// Returns a record of zeros that has every field.
pub fn Choices.blank_record(self) -> Record {
  Record {
    lanes: List.filled(@layout.groups.size, [u8(0); lane_count]),
    loose: List.filled(@layout.loose.size, u32(0)),
  }
}

pub spec fn Choices.differs_only_in(self, earlier: Choices, car: Car) -> Bool {
  identical(@layout, earlier.layout)
    and @car_count >= earlier.car_count
    and every other in 0..earlier.car_count {
      every place: Place {
        other == car or @choice(other, place) == earlier.choice(other, place)
      }
    }
}

// Replaces a car's record, or adds one for the next car.
pub fn Choices.store(edit self, car: Car, record: Record) {
  require car <= @car_count
  claim @differs_only_in(old self, car), @car_count == max(old @car_count, car + 1)
  claim every place: Place { @choice(car, place) == record.choice(place) }

  if car == @car_count { @add_blank_car() }
  @store_lanes(car, record.lanes)
  @store_loose(car, record.loose)
}

fn Choices.add_blank_car(edit self) {
  claim identical(@layout, old @layout), @car_count == old @car_count + 1
  claim every car in 0..old @car_count {
    every place: Place { @choice(car, place) == (old self).choice(car, place) }
  }

  for edit cells in @stripes { cells.push([0; lane_count]) }
  for edit words in @columns { words.push(0) }
  @car_count += 1
}

simd fn Choices.store_lanes(edit self, car: Car, lanes: [Lanes]) {
  require car < @car_count, lanes.size == @layout.groups.size
  claim identical(self, Choices { ..old self, stripes: @stripes })
  claim every number, group in @layout.groups {
    every other in 0..@car_count {
      every k in 0..lane_count {
        group.value_in(@stripes[group.stripe][other][k])
          == if other == car {
            lanes[number][k]
          } else {
            group.value_in((old @stripes)[group.stripe][other][k])
          }
      }
    }
  }

  for number in 0..lanes.size {
    invariant every at, group in @layout.groups {
      every other in 0..@car_count {
        every k in 0..lane_count {
          group.value_in(@stripes[group.stripe][other][k])
            == if other == car and at < number {
              lanes[at][k]
            } else {
              group.value_in((old @stripes)[group.stripe][other][k])
            }
        }
      }
    }

    @store_group(car, number, lanes[number])
  }
}

inline fn Choices.store_group(edit self, car: Car, number: Size, values: Lanes) {
  require car < @car_count, number < @layout.groups.size
  claim identical(self, Choices { ..old self, stripes: @stripes })
  claim every at, group in @layout.groups {
    every other in 0..@car_count {
      every k in 0..lane_count {
        group.value_in(@stripes[group.stripe][other][k])
          == if other == car and at == number {
            values[k]
          } else {
            group.value_in((old @stripes)[group.stripe][other][k])
          }
      }
    }
  }

  group = @layout.groups[number]
  height = u8(group.height)
  if masks.bitmask_x64(k => values[k] >= height) != 0 {
    panic("a choice is below its group's height")
  }

  prove every k in 0..lane_count { values[k] < height }
  was = @stripes[group.stripe][car]
  var cell = [u8(0); lane_count]
  for k in 0..lane_count { cell[k] = group.with_value(was[k], values[k]) }
  prove every k in 0..lane_count { is_written(@layout, number, was[k], cell[k], values[k]) } by {
    writes_byte(@layout, number, was[k], values[k])
  }

  @stripes[group.stripe][car] = cell
}

fn Choices.store_loose(edit self, car: Car, values: [Choice]) {
  require car < @car_count, values.size == @layout.loose.size
  claim identical(self, Choices { ..old self, columns: @columns })
  claim every number, loose in @layout.loose {
    every other in 0..@car_count {
      loose.value_in(@columns[loose.column][other])
        == if other == car {
          values[number]
        } else {
          loose.value_in((old @columns)[loose.column][other])
        }
    }
  }

  for number, value in values {
    invariant every at, loose in @layout.loose {
      every other in 0..@car_count {
        loose.value_in(@columns[loose.column][other])
          == if other == car and at < number {
            values[at]
          } else {
            loose.value_in((old @columns)[loose.column][other])
          }
      }
    }

    @set_loose(car, number, value)
  }
}

inline fn Choices.set_loose(edit self, car: Size, number: Size, value: Choice) {
  require car < @car_count, number < @layout.loose.size, value < 1 << @layout.loose[number].bits
  claim identical(self, Choices { ..old self, columns: @columns })
  claim every at, loose in @layout.loose {
    every other in 0..@car_count {
      loose.value_in(@columns[loose.column][other])
        == if other == car and at == number {
          value
        } else {
          loose.value_in((old @columns)[loose.column][other])
        }
    }
  }

  written = @layout.loose[number]
  was = @columns[written.column][car]
  proof layout.writes_one_loose(written, was, value, @layout.column_bits[written.column])
  prove every at, loose in @layout.loose {
    if loose.column == written.column and at != number {
      loose.value_in(written.with_value(was, value)) == loose.value_in(was)
    }
  } by {
    layout.spares_other_loose(written, loose, was, value)
  }

  @columns[written.column][car] = written.with_value(was, value)
}

pub spec fn Choices.is_rewrite_of(
  self,
  earlier: Choices,
  rewritten: Place,
  by_car: [Choice],
) -> Bool {
  identical(@layout, earlier.layout)
    and @car_count == earlier.car_count
    and by_car.size == @car_count
    and every car in 0..@car_count {
      every place: Place {
        @choice(car, place)
          == if place == rewritten { Int(by_car[car]) } else { earlier.choice(car, place) }
      }
    }
}

// Gives one field a new value in every car's record.
pub fn Choices.rewrite(edit self, field: Field, by_car: [Choice]) {
  require by_car.size == @car_count
  claim @is_rewrite_of(old self, field.place, by_car)
  claim if @layout.has(field) {
    every choice in by_car { choice < 1 << field.bits }
  }

  match field.place {
    :lane(lane) => @rewrite_lane(lane / lane_count, lane % lane_count, by_car)
    :loose(number) => @rewrite_loose(number, by_car)
  }
}

fn Choices.rewrite_loose(edit self, number: Size, by_car: [Choice]) {
  require by_car.size == @car_count, number < @layout.loose.size
  claim every choice in by_car { choice < 1 << @layout.loose[number].bits }
  claim identical(self, Choices { ..old self, columns: @columns })
  claim every at, loose in @layout.loose {
    every car in 0..@car_count {
      loose.value_in(@columns[loose.column][car])
        == if at == number {
          by_car[car]
        } else {
          loose.value_in((old @columns)[loose.column][car])
        }
    }
  }

  for next, value in by_car {
    invariant every at, loose in @layout.loose {
      every car in 0..@car_count {
        loose.value_in(@columns[loose.column][car])
          == if at == number and car < next {
            by_car[car]
          } else {
            loose.value_in((old @columns)[loose.column][car])
          }
      }
    }

    @set_loose(next, number, value)
  }
}

fn Choices.rewrite_lane(edit self, number: Size, lane: Size, by_car: [Choice]) {
  require by_car.size == @car_count, number < @layout.groups.size, lane < lane_count
  claim every choice in by_car { choice < 1 << @layout.groups[number].bits }
  claim identical(self, Choices { ..old self, stripes: @stripes })
  claim every at, group in @layout.groups {
    every car in 0..@car_count {
      every k in 0..lane_count {
        group.value_in(@stripes[group.stripe][car][k])
          == if at == number and k == lane {
            by_car[car]
          } else {
            u32(group.value_in((old @stripes)[group.stripe][car][k]))
          }
      }
    }
  }

  group = @layout.groups[number]
  if (by_car.max() else 0) >= group.height { panic("a choice is below its group's height") }
  spec was = @stripes[group.stripe]
  write_lane(edit @stripes[group.stripe], group, lane, by_car)
  prove every car, cell in @stripes[group.stripe] {
    is_written(@layout, number, was[car][lane], cell[lane], by_car[car])
  } by {
    writes_byte(@layout, number, was[car][lane], u8(by_car[car]))
  }
}

fn write_lane(edit cells: [Lanes], group: Group, lane: Size, by_car: [Choice]) {
  require by_car.size == cells.size, lane < lane_count
  claim every car in 0..cells.size {
    every k in 0..lane_count {
      cells[car][k]
        == if k == lane {
          group.with_value((old cells)[car][k], u8.wrap(by_car[car]))
        } else {
          (old cells)[car][k]
        }
    }
  }

  cells.parallel_chunks(cars_per_thread, (first, edit share) => {
    for at, edit cell in share {
      cell[lane] = group.with_value(cell[lane], u8(by_car[first + at]))
    }
  })
}
