test "each week has five weddings, at different venues" (seed: Int, week: Week) {
  weddings = announce(seed, week)
  expect weddings.size == 5 and Set.of(weddings.map(wedding => wedding.venue)).size == 5
  expect weddings.has(grand_wedding) == (week == 12)
}

test "fees rise up the hill, and a matched cake loses a quarter" {
  wedding = Wedding { couple: "", venue: :ropeyard, wish: 7 }
  expect wedding.fee(4, false) == 200 and wedding.fee(4, true) == 150
  expect Wedding { ..wedding, venue: :orangery }.fee(7, false) == 1700
  expect grand_wedding.fee(7, false) == 4000
}
