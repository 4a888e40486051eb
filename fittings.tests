test "a car's key has exactly the examined options that it was last given" (
  cars: List<(u8, List<u8>)>,
  removed: List<u8>,
  wanted: List<u8>,
) {
  var fittings = Fittings.new(), model = Map<Car, List<u8>>()
  for (car, options) in cars {
    if model.has(car) { fittings.remove(car) }
    fittings.add(car, options.map(option => u32(option)))
    model[car] = options
  }

  for car in removed {
    if model.swap_remove(car) is not none { fittings.remove(car) }
  }

  every_option = List.filled_by(300, option => Size(option))
  for examined in [every_option.filter(option => wanted.any(it => it == option)), every_option] {
    var visited = List<Car>()
    var found = TileKeys.new(examined.size)
    for tile in 0..fittings.tile_count() {
      fittings.squeeze(tile, examined, edit found)
      for k in 0..tile_size {
        if not found.has(k) { continue }
        car = u32(tile * tile_size + k)
        visited.push(car)
        (fitted, _) = keys.expand(found.key(k), examined)
        expect fitted == examined.filter(option => model[car].any(it => it == option))
      }
    }

    expect visited == model.keys().sorted()
  }
}
