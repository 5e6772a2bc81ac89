import ./streets { lay_streets }

// A short cobbled street leads from the market to the castle, and so does a long, smoother way.
const hill: List<Street> = [
  Street { name: "Short", from: :market, to: :castle, meters: 130, surface: :cobbles },
  Street { name: "Lower", from: :market, to: :opera, meters: 360, surface: :paved },
  Street { name: "Upper", from: :castle, to: :opera, meters: 340, surface: :flagstones },
]

fn up_the_hill(tiers: Tiers) -> Found? {
  quickest_route(hill, Trip { cart: Cart {}, tiers, start: :market, end: :castle })
}

test "a small cake takes the short cut, and a tall one goes round" {
  expect up_the_hill(2) == Found { route: [0], cost: 2 }
  expect up_the_hill(3) == Found { route: [1, 2], cost: 7 }
  expect up_the_hill(5) is none
}

test "the roughest stretch of the best route sets the limit" {
  reach = reach_from(hill, Cart {}, :market)
  expect [reach.at(:market), reach.at(:opera), reach.at(:castle), reach.at(:dairy)] == [7, 6, 4, 0]
  expect reach_from(hill, Cart { driver: :marta }, :market).at(:castle) == 5
}

// This works the limits out in another way, by letting them flow along the streets.
fn flowed_limits(streets: [Street], cart: Cart, start: Address) -> List<Int> {
  var limits = Address.all.map(address => if address == start { 7 } else { 0 })
  for _ in Address.all {
    for street in streets {
      (a, b) = (Int(street.from), Int(street.to))
      limits[a] = max(limits[a], min(limits[b], cart.carries(street.surface)))
      limits[b] = max(limits[b], min(limits[a], cart.carries(street.surface)))
    }
  }

  limits
}

test "limits in the real town match a plain model, and are never 0" (
  seed: u8,
  cart: Cart,
  start: Address,
) {
  streets = lay_streets(seed)
  (reach, expected) = (reach_from(streets, cart, start), flowed_limits(streets, cart, start))
  for address in Address.all { expect 1 <= reach.at(address) == expected[Int(address)] }
}
