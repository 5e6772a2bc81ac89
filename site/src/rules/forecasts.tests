import random
import ./fixtures { book_the_best }
import ./weddings { grand_wedding }

type Weeks = Int where 0 <= it <= 11

// The player takes two weddings a week and saves the money, while the rivals pave and upgrade.
fn after_saving(seed: Int, weeks: Weeks) -> Game {
  var game = Game(seed)
  for _ in 0..weeks {
    book_the_best(edit game)
    _ = game.end_week()
  }

  game
}

test "paving as advised, in any order, books the fee that was shown" (seed: u16, weeks: Weeks) {
  game = after_saving(seed, weeks)
  var rng = random.new(seed)
  for at, wedding in game.weddings {
    for tiers in 1..=wedding.wish {
      :needs_paving(works) = advise(game, wedding, tiers) else continue
      if wedding.offer(tiers) == 0 or works.price > game.you.purse { continue }
      var later = copy game
      for id in rng.sample(works.too_rough, works.too_rough.size) { expect later.pave(id) }
      expect later.book(wedding.venue, tiers)
      expect later.weddings[at].booking?.fee == forecast(game, wedding, tiers).fee
    }
  }
}

test "the rival who's named is the one whom the paving lets in" {
  game = Game(3)
  wedding = game.weddings[1]
  expect game.survey().challenger(wedding) == :bruno
  expect forecast(game, wedding, 3).reason
    == :after_paving(Rivalry { rival: :odile, offer: 3, standing: :matched })
}

test "the most that a cake could earn allows for a rival who can match it already" {
  game = after_saving(3, 11)
  wedding = game.weddings[2]

  // Seven tiers list at £1,300 in the Vineyards.
  expect wedding.venue == :dairy
  expect forecast(game, wedding, 7) == Forecast { fee: 975, reason: :at_most }
}

test "the Countess's fee goes by the advised streets once the cart is good enough" {
  var game = after_saving(2, 11)
  expect forecast(game, grand_wedding, 7) == Forecast { fee: 4000, reason: :at_most }
  expect game.buy(:driver)
  bruno = Rivalry { rival: :bruno, offer: 7, standing: :matched }
  expect forecast(game, grand_wedding, 7) == Forecast { fee: 3000, reason: :after_paving(bruno) }
}
