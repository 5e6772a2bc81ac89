fn street(from: Address, to: Address) -> Street {
  Street { name: "", from, to, meters: 100, surface: :brick }
}

// The direct street is listed first, so the search has to go back and improve on it.
fn to_castle(tolls: [Toll?]) -> Found? {
  triangle = [street(:market, :castle), street(:castle, :opera), street(:opera, :market)]
  cheapest_routes(triangle, tolls, :market)[Int(Address.castle)]
}

test "a detour is taken only if it's cheaper" {
  expect to_castle([4, 2, 3]) == Found { route: [0], cost: 4 }
  expect to_castle([6, 2, 3]) == Found { route: [2, 1], cost: 5 }
}

test "closed streets are never used" {
  expect to_castle([none, 20, 30]) == Found { route: [2, 1], cost: 50 }
  expect to_castle([none, none, 1]) is none
}

test "a ring of free streets isn't circled forever" {
  expect to_castle([0, 0, 0]) == Found { route: [0], cost: 0 }
}
