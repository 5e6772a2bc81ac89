test "streets have different names, and every address is on at least two" {
  streets = lay_streets(1)
  expect Set.of(streets.map(street => street.name)).size == streets.size
  for address in Address.all {
    expect streets.count(street => street.from == address or street.to == address) >= 2
  }
}

test "the seed decides the surfaces" {
  expect lay_streets(1) == lay_streets(1)
  expect lay_streets(1) != lay_streets(2)
}

test "nothing starts paved, and the ways between neighborhoods are rough" (seed: Int) {
  for street in lay_streets(seed) {
    expect street.surface != :paved
    if street.from.neighborhood != street.to.neighborhood { expect street.surface.tiers <= 2 }
  }
}
