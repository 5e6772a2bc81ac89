import ../fixtures { street_id }

fn Game.purses(self) -> (Int, Int, Int) { (@you.purse, @bruno.purse, @odile.purse) }

test "a rival who gains pays part of the bill" {
  var game = plain_game(:cobbles)
  expect game.pave(street_id("Tar Alley"))
  expect (game.you.purse, game.bruno.purse, game.odile.purse) == (1000 - 200, 350 - 25, 350)
}

test "a rival goes halves once, with the odd pound left to the player" {
  var game = Game(2, kind: each(Kind.all))
  expect game.pave(street_id("Gull Rise"), partner: :odile)
  expect game.purses() == (245, 350, 245) and game.debtors == [:bruno]

  lane = street_id("Pudding Lane")
  expect game.refusal(lane, :odile) == :owes_nothing and not game.pave(lane, partner: :odile)
  expect game.pave(street_id("Cooper Street"), partner: :bruno)
  expect game.purses() == (132, 238, 245) and game.debtors == []
  _ = game.end_week()
  expect game.debtors == []
}

test "the other rival pays their usual share" {
  game = Game(25)
  climb = street_id("Lemon Climb")
  expect game.bill(climb) == Bill { you: 220, bruno: 100, odile: 100 }
  expect game.bill(climb, partner: :bruno) == Bill { you: 110, bruno: 210, odile: 100 }
  expect game.bill(climb, partner: :odile) == Bill { you: 110, bruno: 100, odile: 210 }
}

test "a rival may spend their last pound on the half, but can't be a pound short" {
  var game = Game(2)
  street = street_id("Cooper Street")
  game.bruno.purse = 111
  expect game.refusal(street, :bruno) == :too_dear and not game.pave(street, partner: :bruno)
  game.bruno.purse = 112
  expect game.pave(street, partner: :bruno) and game.bruno.purse == 0
}

test "a rival who gains nothing won't go halves, and still owes the favor" {
  var game = Game(2)
  rise = street_id("Gull Rise")
  expect game.refusal(rise, :bruno) == :gains_nothing and not game.pave(rise, partner: :bruno)
  expect game == Game(2)
  expect game.pave(rise) and game.purses() == (210, 350, 280) and game.debtors == [:bruno, :odile]
}

test "a favor isn't used on a street that the player still can't afford" {
  var game = Game(2)
  hill = street_id("Comet Hill")
  game.you.purse = 199
  expect not game.pave(hill, partner: :odile) and game.debtors == [:bruno, :odile]
  game.you.purse = 200
  expect game.pave(hill, partner: :odile) and game.purses() == (0, 350, 150)
}

test "nobody goes halves with themselves, or on a street that isn't there" {
  var game = Game(2)
  expect not game.pave(street_id("Gull Rise"), partner: :you)
  expect not game.pave(each(-1, 50), partner: :odile)
}
