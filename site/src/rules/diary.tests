import random
import ./carts { Upgrade }
import ./fixtures { book_tallest, street_id }
import ./signings { signer_at }

test "whatever the player does, the next week opens just as the diary last said" {
  set_time_limit(3m)
  seed = each(1..=20)
  var game = Game(seed, kind: :cutthroat), rng = random.new(seed)
  while not game.is_over {
    _ = game.buy(Upgrade.all[rng.below(2)])
    book_tallest(edit game, rng.sample(game.weddings, 2))

    street = rng.below(game.streets.size)
    told = signings_after_paving(game, street)
    expect game.pave(street) == (told is not none)

    (weddings, signings) = (weddings_ahead(game), signings_ahead(game))
    expect told is none or told == signings
    expect game.end_week().signings == signings
    expect game.weddings.map(wedding => Wedding { ..wedding, contract: none }) == weddings
    expect game.weddings.map(wedding => wedding.contract?.rival)
      == weddings.map(wedding => signer_at(wedding.venue, signings))
  }
}

test "the signings that are told for going halves are those that follow" {
  set_time_limit(3m)
  seed = each(1..=20)
  var game = Game(seed, kind: :cutthroat), rng = random.new(seed)

  // The player earns as they go, and tries a few streets each week until a rival agrees.
  while not game.is_over and not game.debtors.is_empty() {
    book_tallest(edit game, copy game.weddings)
    var told: List<Signing>? = none
    for _ in 0..6 {
      (street, rival) = (rng.below(game.streets.size), Shop.all[rng.between(1, 2)])
      told = signings_after_paving(game, street, partner: rival)
      expect game.pave(street, partner: rival) == (told is not none)
      if told is not none { break }
    }

    signings = game.end_week().signings
    expect told is none or told == signings
  }

  expect game.debtors.size < 2
}

test "going halves can leave a rival too poor for the wedding that they would have signed" {
  game = Game(2, kind: :cutthroat)
  almond = street_id("Almond Street")
  usual = signings_after_paving(game, almond) else panic("the player can afford it")
  halves = signings_after_paving(game, almond, partner: :odile) else panic("Odile agrees")
  expect usual.map(signing => signing.theirs.wedding.couple) == ["Mabel & Tess", "Lena & Otto"]
  expect halves.map(signing => signing.theirs.wedding.couple) == ["Ada & Edith", "Lena & Otto"]
}
