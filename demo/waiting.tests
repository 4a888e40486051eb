import system { FakeLog, FakeStdout }
import ../tests/helpers { highest, hitch_and_rack, lowest }

const readme: Str = embed "../README.md"
const source: Str = embed "waiting.stet"

fn reschedule_quietly(edit plant: Plant) {
  with Console = FakeStdout.new() { reschedule(edit plant) }
}

fn is_any_short(plant: Plant) -> Bool { not plant.shortages(lowest, highest).is_empty() }

test "README.md has this example" {
  (_, code) = source.cut_text("import demand")
  expect code is some(rest) and readme.contains("```stet\nimport plant/demand{rest}```")
}

test "the example prints what its comments say" {
  var stdout = FakeStdout.new()
  code = with Console = edit stdout, Log = FakeLog.new() { main() }
  expect code == 0
  expect stdout.out.utf8_lossy().trim_end() == """
    HITCH is short from day 2, by at most 1
    car-2 waits until day 7
    0 parts are short
    """
}

test "an order gets the part that one ahead of it could never use" {
  (delivery_day, build_day) = each((0, 1), (7, 7))
  var plant = Plant.new(hitch_and_rack)
  plant.add_order("car-1", 1, ["tow", "roof"])
  plant.add_order("car-2", 1, ["tow"])
  plant.set_supply("HITCH", [Delivery { day: delivery_day, quantity: 1 }])
  plant.set_supply("RACK", [])
  expect plant.held_up_orders(1, 9).map(order => order.ready_day) == [none, none]

  reschedule_quietly(edit plant)
  expect plant.day_of("car-1") is none
  expect plant.day_of("car-2") == build_day
  expect not is_any_short(plant)
}

// There are few days, so that they often have several orders.
type SomeDay = Int where -2 <= it <= 12

data Car { day: SomeDay, has_tow: Bool, has_roof: Bool }

fn Car.options(self) -> List<Text> {
  var options = List<Text>()
  if @has_tow { options.push("tow") }
  if @has_roof { options.push("roof") }
  options
}

test "nothing is left short, and no order is removed if there are parts left for it" (
  cars: List<Car>,
  hitches: List<SomeDay>,
  racks: List<SomeDay>,
  closed: List<SomeDay>,
) {
  var plant = Plant.new(hitch_and_rack)
  for number, car in cars { plant.add_order("car-{number}", car.day, car.options()) }
  plant.set_supply("HITCH", hitches.map(day => Delivery { day, quantity: 1 }))
  plant.set_supply("RACK", racks.map(day => Delivery { day, quantity: 1 }))
  for day in closed {
    if cars.all(car => car.day != day) { plant.close_day(day) }
  }

  reschedule_quietly(edit plant)
  expect not is_any_short(plant)
  for number, car in cars {
    if plant.day_of("car-{number}") is not none { continue }
    plant.add_order("car-{number}", highest, car.options())
    expect is_any_short(plant)
    plant.remove_order("car-{number}")
  }
}
