import ./carts { Surface }
import ./fixtures { street_id }
import ./weddings { Booking }

// Every street has the one surface, and each of three couples would like seven tiers.
fn plain_game(surface: Surface, purse: Pounds = 1000) -> Game {
  venues: List<Address> = [:market, :fish_hall, :dairy]
  Game {
    seed: 1,
    streets: lay_streets(1).map(street => Street { ..street, surface }),
    weddings: venues.map(venue => Wedding { couple: "", venue, wish: 7 }),
    you: Bakery { shop: :you, purse },
  }
}

test "a cake over the limit can be booked once the way is paved" {
  var game = plain_game(:cobbles)
  expect not game.book(:market, 3)
  expect game.pave(street_id("Pudding Lane"))
  expect game.you.purse == 1000 - 190
  expect not game.book(:market, 7)
  expect game.book(:market, 6)
}

test "the oven bakes two cakes, and either can still be changed" {
  var game = plain_game(:paved)
  expect game.book(:market, 6) and game.book(:fish_hall, 6)
  expect not game.book(:dairy, 6)
  expect game.book(:market, 5)
  expect game.cancel(:market) and not game.cancel(:market)
  expect game.book(:dairy, 6)
}

test "changing or canceling one booking leaves the other's agreed fee alone" {
  // Tar Alley lets Bruno match the four tiers, so a fresh quote would be only £150.
  var game = Game(2)
  expect game.pave(street_id("Herring Quay")) and game.book(:fish_hall, 4)
  expect game.pave(street_id("Tar Alley"))
  expect game.book(:opera, 2) and game.book(:opera, 1) and game.cancel(:opera)
  expect game.book(:fish_hall, 4)
  expect game.weddings.filter_map(wedding => wedding.booking) == [Booking { tiers: 4, fee: 200 }]
}

test "a rival who gains pays part of the bill" {
  var game = plain_game(:cobbles)
  expect game.pave(street_id("Tar Alley"))
  expect (game.you.purse, game.bruno.purse, game.odile.purse) == (1000 - 200, 350 - 25, 350)
}

test "nothing is bought twice, or on credit" {
  var game = plain_game(:cobbles, purse: 790)
  lane = street_id("Pudding Lane")
  expect game.pave(lane) and not game.pave(lane)
  expect not game.pave(-1) and not game.pave(50)
  expect not game.buy(:springs) and game.buy(:driver)
  expect game.you.purse == 0 and not game.pave(0)
}

test "the week's end pays the fee and the tip, less the driver's cut" {
  var game = plain_game(:cobbles)
  expect game.pave(street_id("Pudding Lane")) and game.buy(:driver) and game.book(:market, 7)
  report = game.end_week()

  // The fee is £1,100, and the three-minute trip earns a tip of 22%.
  expect report.deliveries.first_where(made => made.shop == :you)?.route
    == [street_id("Pudding Lane")]
  expect game.you.takings == 1100 + 242 - 110
  expect game.you.purse == 1000 - 190 - 600 + 1232
  expect game.week == 2 and game.cakes_booked() == 0
}

// Bruno has signed the Fish Hall, whose couple pay the least, for a cake that he could now better.
fn signed_game() -> Game {
  var game = Game { ..plain_game(:brick), kind: :cutthroat }
  game.weddings[1].contract = Contract { rival: :bruno, tiers: 2, fee: 60 }
  game
}

test "a signed wedding can't be booked or canceled, whatever the player improves" {
  var game = signed_game()
  expect game.pave(street_id("Herring Quay")) and game.buy(:driver)
  expect not game.book(:fish_hall, each(1..=7)) and not game.cancel(:fish_hall)
  expect game.book(:market, 4)
}

test "the rival with lower takings signs first, and Bruno does on a tie" {
  lead = each(-1, 0, 1)

  // This week has no weddings, so the takings stay as they are set here.
  var game = Game { seed: 2, kind: :cutthroat, streets: lay_streets(2) }
  for (shop, fee) in [(Shop.bruno, 100 + lead), (Shop.odile, 100)] {
    // So slow a cake gets no tip.
    cake = deliver(game.streets, game.bakery(shop), announce(2, 1)[0], 1, fee)
    game.delivered.push(Delivery { ..cake, minutes: 25 })
    if shop == :bruno { game.bruno.earn(fee) } else { game.odile.earn(fee) }
  }

  order = game.end_week().signings.map(signing => signing.theirs.shop)
  expect order == if lead > 0 { [Shop.odile, :bruno] } else { [Shop.bruno, :odile] }
}

fn Game.purses(self) -> (Int, Int, Int) { (@you.purse, @bruno.purse, @odile.purse) }

test "a rival goes halves once, with the odd pound left to the player" {
  var game = Game(2, kind: each(Kind.all))
  expect game.pave(street_id("Gull Rise"), partner: :odile)
  expect game.purses() == (245, 350, 245) and game.debtors == [:bruno]

  lane = street_id("Pudding Lane")
  expect game.refusal(lane, :odile) == :owes_nothing and not game.pave(lane, partner: :odile)
  expect game.pave(street_id("Cooper Street"), partner: :bruno)
  expect game.purses() == (132, 238, 245) and game.debtors == []
  _ = game.end_week()
  expect game.debtors == []
}

test "the other rival pays their usual share" {
  game = Game(25)
  climb = street_id("Lemon Climb")
  expect game.bill(climb) == Bill { you: 220, bruno: 100, odile: 100 }
  expect game.bill(climb, partner: :bruno) == Bill { you: 110, bruno: 210, odile: 100 }
  expect game.bill(climb, partner: :odile) == Bill { you: 110, bruno: 100, odile: 210 }
}

test "a rival may spend their last pound on the half, but can't be a pound short" {
  var game = Game(2)
  street = street_id("Cooper Street")
  game.bruno.purse = 111
  expect game.refusal(street, :bruno) == :too_dear and not game.pave(street, partner: :bruno)
  game.bruno.purse = 112
  expect game.pave(street, partner: :bruno) and game.bruno.purse == 0
}

test "a rival who gains nothing won't go halves, and still owes the favor" {
  var game = Game(2)
  rise = street_id("Gull Rise")
  expect game.refusal(rise, :bruno) == :gains_nothing and not game.pave(rise, partner: :bruno)
  expect game == Game(2)
  expect game.pave(rise) and game.purses() == (210, 350, 280) and game.debtors == [:bruno, :odile]
}

test "a favor isn't used on a street that the player still can't afford" {
  var game = Game(2)
  hill = street_id("Comet Hill")
  game.you.purse = 199
  expect not game.pave(hill, partner: :odile) and game.debtors == [:bruno, :odile]
  game.you.purse = 200
  expect game.pave(hill, partner: :odile) and game.purses() == (0, 350, 150)
}

test "nobody goes halves with themselves, or on a street that isn't there" {
  var game = Game(2)
  expect not game.pave(street_id("Gull Rise"), partner: :you)
  expect not game.pave(each(-1, 50), partner: :odile)
}
