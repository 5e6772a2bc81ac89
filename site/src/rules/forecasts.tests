import random

type Weeks = Int where 0 <= it <= 11

// The player takes two weddings a week and saves the money, while the rivals pave and upgrade.
fn after_saving(seed: Int, weeks: Weeks) -> Game {
  var game = Game(seed)
  for _ in 0..weeks {
    survey = game.survey()
    for wedding in game.weddings.sorted_by(wedding => -survey.offer(:you, wedding)) {
      _ = game.book(wedding.venue, Tiers.of(survey.offer(:you, wedding)) else continue)
    }

    _ = game.end_week()
  }

  game
}

test "paving as advised, in any order, books the fee that was shown" (seed: u16, weeks: Weeks) {
  game = after_saving(seed, weeks)
  var rng = random.new(seed)
  for at, wedding in game.weddings {
    for tiers in 1..=wedding.wish {
      :needs_paving(works) = advise(game, wedding, tiers) else continue
      if wedding.offer(tiers) == 0 or works.price > game.you.purse { continue }
      var later = copy game
      for id in rng.sample(works.too_rough, works.too_rough.size) { expect later.pave(id) }
      expect later.book(wedding.venue, tiers)
      expect later.weddings[at].booking?.fee == forecast(game, wedding, tiers).fee
    }
  }
}
