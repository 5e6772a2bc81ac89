// Whole seasons, played by a simple strategy.
import ./bakeries { Bakery }
import ./carts { Upgrade }
import ./fixtures { book_the_best }
import ./game { Game }
import ./honors { Rosette, has_won }
import ./paving { with_paved }
import ./streets { Street }
import ./town { Shop, venues }
import ./weddings { list_price }

fn prospects(streets: [Street], bakery: Bakery) -> Int {
  reach = bakery.reach(streets)
  venues.sum(venue => list_price(reach.at(venue)))
}

fn pave_the_best(edit game: Game) {
  ids = List.filled_by(game.streets.size, id => id)
  best = ids.max_by(id => prospects(with_paved(game.streets, id), game.you)) else return
  _ = game.pave(best)
}

fn play(seed: Int, paves: Bool, upgrades: Bool) -> Game {
  var game = Game(seed)
  while not game.is_over {
    if upgrades {
      for upgrade in Upgrade.all { _ = game.buy(upgrade) }
    }

    if paves and (not upgrades or game.you.cart.extra_tiers() > 0) { pave_the_best(edit game) }
    book_the_best(edit game)
    _ = game.end_week()
  }

  game
}

test "paving and upgrading together beat the rivals, and either alone doesn't" {
  game = play(2, true, true)
  expect game.week == 12 and game.you.takings > max(game.bruno.takings, game.odile.takings)

  for lesser in [play(2, true, false), play(2, false, true)] {
    expect lesser.you.takings < max(lesser.bruno.takings, lesser.odile.takings)
  }
}

test "nobody's reach ever shrinks in a season" {
  var game = Game(each(1..4))
  while not game.is_over {
    before = game.survey()
    pave_the_best(edit game)
    book_the_best(edit game)
    _ = game.end_week()
    after = game.survey()
    for shop in Shop.all {
      expect venues.all(venue => after.of(shop).at(venue) >= before.of(shop).at(venue))
    }
  }
}

test "a season that ends with the Countess's cake can win every rosette" {
  var game = Game(2)
  while not game.is_over {
    for upgrade in Upgrade.all { _ = game.buy(upgrade) }
    if game.you.cart.extra_tiers() > 0 { pave_the_best(edit game) }
    expect not has_won(game, :countess) and not has_won(game, :top_takings)
    book_the_best(edit game)
    _ = game.end_week()
  }

  expect Rosette.all.all(rosette => has_won(game, rosette))
  expect not Rosette.all.any(rosette => has_won(play(2, false, false), rosette))
}
