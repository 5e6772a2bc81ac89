// The games that the tests of this module's parts start from.
import ./carts { Surface }

// Every street has the one surface, and each of three couples would like seven tiers.
fn plain_game(surface: Surface, purse: Pounds = 1000) -> Game {
  venues: List<Address> = [:market, :fish_hall, :dairy]
  Game {
    ..Game(1),
    streets: lay_streets(1).map(street => Street { ..street, surface }),
    weddings: venues.map(venue => Wedding { couple: "", venue, wish: 7 }),
    you: Bakery { shop: :you, purse },
  }
}

// Bruno has signed the Fish Hall, whose couple pay the least, for a cake that he could now better.
fn signed_game() -> Game {
  var game = Game { ..plain_game(:brick), kind: :cutthroat }
  game.weddings[1].contract = Contract { rival: :bruno, tiers: 2, fee: 60 }
  game
}
