test "each week has six weddings, at different venues" (seed: Int, week: Week) {
  weddings = announce(seed, week)
  expect weddings.size == 6 and Set.of(weddings.map(wedding => wedding.venue)).size == 6
  expect weddings.has(grand_wedding) == (week == 12)
}

test "fees rise up the hill, and a matched cake loses a quarter" {
  wedding = Wedding { couple: "", venue: :ropeyard, wish: 7 }
  expect wedding.fee(4, 1) == 200 and wedding.fee(4, 4) == 150
  expect Wedding { ..wedding, venue: :orangery }.fee(7, 1) == 1700
  expect grand_wedding.fee(7, 1) == 4000
  expect wedding.full_fee(4) == 200 and grand_wedding.full_fee(7) == 4000
}
