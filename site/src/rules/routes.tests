import ./fixtures { lane }

// The direct street is listed first, so the search has to go back and improve on it.
fn to_castle(tolls: [Toll?]) -> Found? {
  triangle = [
    lane(:market, :castle, :brick), lane(:castle, :opera, :brick), lane(:opera, :market, :brick),
  ]
  cheapest_routes(triangle, tolls, :market)[Int(Address.castle)]
}

test "a detour is taken only if it's cheaper" {
  expect to_castle([4, 2, 3]) == Found { route: [0], cost: 4 }
  expect to_castle([6, 2, 3]) == Found { route: [2, 1], cost: 5 }
}

test "closed streets are never used" {
  expect to_castle([none, 20, 30]) == Found { route: [2, 1], cost: 50 }
  expect to_castle([none, none, 1]) is none
}

test "a ring of free streets isn't circled forever" {
  expect to_castle([0, 0, 0]) == Found { route: [0], cost: 0 }
}
