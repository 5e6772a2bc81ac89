import ./carts { Surface }

// Every street has the one surface, and each of three couples would like seven tiers.
fn plain_game(surface: Surface, purse: Pounds = 1000) -> Game {
  venues: List<Address> = [:market, :fish_hall, :dairy]
  Game {
    seed: 1,
    streets: lay_streets(1).map(street => Street { ..street, surface }),
    weddings: venues.map(venue => Wedding { couple: "", venue, wish: 7 }),
    you: Bakery { shop: :you, purse },
  }
}

fn Game.id_of(self, name: Str) -> Int {
  @streets.find_where(street => street.name == name) else panic("there's no such street")
}

test "a cake over the limit can be booked once the way is paved" {
  var game = plain_game(:cobbles)
  expect not game.book(:market, 3)
  expect game.pave(game.id_of("Pudding Lane"))
  expect game.you.purse == 1000 - 320
  expect not game.book(:market, 7)
  expect game.book(:market, 6)
}

test "the oven holds twelve tiers, and a changed booking frees its own" {
  var game = plain_game(:paved)
  expect game.book(:market, 6) and game.book(:fish_hall, 6)
  expect not game.book(:dairy, 6)
  expect game.book(:market, 6)
  expect game.cancel(:market) and not game.cancel(:market)
  expect game.book(:dairy, 6)
}

test "a rival who gains pays part of the bill" {
  var game = plain_game(:cobbles)
  expect game.pave(game.id_of("Tar Alley"))
  expect (game.you.purse, game.bruno.purse, game.odile.purse) == (1000 - 345, 350 - 25, 350)
}

test "nothing is bought twice, or on credit" {
  var game = plain_game(:cobbles, purse: 720)
  lane = game.id_of("Pudding Lane")
  expect game.pave(lane) and not game.pave(lane)
  expect not game.pave(-1) and not game.pave(50)
  expect not game.buy(:springs) and game.buy(:driver)
  expect game.you.purse == 0 and not game.pave(0)
}

test "the first week always has a wedding that the player can win" (seed: u16) {
  game = Game(seed)
  survey = game.survey()
  expect game.weddings.any(wedding => survey.can_win(wedding))
}
