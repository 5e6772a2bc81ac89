// Bruno reaches the market, and the opera beyond it, over rubble. Odile has brick all the way.
const lanes: List<Street> = [
  Street { name: "West", from: :brunos, to: :market, meters: 200, surface: :rubble },
  Street { name: "Middle", from: :market, to: :opera, meters: 10, surface: :flagstones },
  Street { name: "East", from: :opera, to: :odiles, meters: 10, surface: :brick },
]

const bruno = Bakery { shop: :bruno, purse: 500 }
const odile = Bakery { shop: :odile, purse: 500 }

test "the price is half the length, plus haulage to the higher end" {
  expect paving_price(lanes[0]) == 100 + 80
  expect paving_price(Street { ..lanes[0], to: :castle }) == 100 + 280
}

test "a rival pays for each venue gained" {
  expect gains(lanes, 0, bruno) == [:market, :opera]
  expect rival_share(lanes, 0, bruno) == 50
}

test "a rival pays nothing for a street that isn't what holds them back" {
  expect rival_share(lanes, 1, bruno) == 0
  expect rival_share(lanes, 1, odile) == 0
}

test "a rival pays nothing for a better way to another bakery" {
  expect rival_share(lanes, 0, odile) == 0
}

test "a share stops at a third of the bill, or at the bottom of the purse" {
  expect rival_share(lanes, 2, odile) == (5 + 80) / 3
  expect rival_share(lanes, 0, Bakery { ..bruno, purse: 7 }) == 7
}
