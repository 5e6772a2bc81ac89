import random
import ./carts { Tiers, Upgrade }
import ./signings { signer_at }

test "whatever the player does, the next week opens just as the diary last said" {
  set_time_limit(3m)
  seed = each(1..=20)
  var game = Game(seed, kind: :cutthroat), rng = random.new(seed)
  while not game.is_over {
    _ = game.buy(Upgrade.all[rng.below(2)])
    for wedding in rng.sample(game.weddings, 2) {
      _ = game.book(wedding.venue, Tiers.of(game.survey().offer(:you, wedding)) else continue)
    }

    street = rng.below(game.streets.size)
    told = signings_after_paving(game, street)
    expect game.pave(street) == (told is not none)

    (weddings, signings) = (weddings_ahead(game), signings_ahead(game))
    expect told is none or told == signings
    expect game.end_week().signings == signings
    expect game.weddings.map(wedding => Wedding { ..wedding, contract: none }) == weddings
    expect game.weddings.map(wedding => wedding.contract?.rival)
      == weddings.map(wedding => signer_at(wedding.venue, signings))
  }
}
