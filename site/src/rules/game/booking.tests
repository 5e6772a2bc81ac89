import ../fixtures { street_id }
import ../weddings { Booking }

test "a cake over the limit can be booked once the way is paved" {
  var game = plain_game(:cobbles)
  expect not game.book(:market, 3)
  expect game.pave(street_id("Pudding Lane"))
  expect game.you.purse == 1000 - 190
  expect not game.book(:market, 7)
  expect game.book(:market, 6)
}

test "the oven bakes two cakes, and either can still be changed" {
  var game = plain_game(:paved)
  expect game.book(:market, 6) and game.book(:fish_hall, 6)
  expect not game.book(:dairy, 6)
  expect game.book(:market, 5)
  expect game.cancel(:market) and not game.cancel(:market)
  expect game.book(:dairy, 6)
}

test "changing or canceling one booking leaves the other's agreed fee alone" {
  // Tar Alley lets Bruno match the four tiers, so a fresh quote would be only £150.
  var game = Game(2)
  expect game.pave(street_id("Herring Quay")) and game.book(:fish_hall, 4)
  expect game.pave(street_id("Tar Alley"))
  expect game.book(:opera, 2) and game.book(:opera, 1) and game.cancel(:opera)
  expect game.book(:fish_hall, 4)
  expect game.weddings.filter_map(wedding => wedding.booking) == [Booking { tiers: 4, fee: 200 }]
}

test "a signed wedding can't be booked or canceled, whatever the player improves" {
  var game = signed_game()
  expect game.pave(street_id("Herring Quay")) and game.buy(:driver)
  expect not game.book(:fish_hall, each(1..=7)) and not game.cancel(:fish_hall)
  expect game.book(:market, 4)
}
