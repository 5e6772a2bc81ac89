import ../fixtures { street_id }

test "the week's end pays the fee and the tip, less the driver's cut" {
  var game = plain_game(:cobbles)
  expect game.pave(street_id("Pudding Lane")) and game.buy(:driver) and game.book(:market, 7)
  report = game.end_week()

  // The fee is £1,100, and the three-minute trip earns a tip of 22%.
  expect report.deliveries.first_where(made => made.shop == :you)?.route
    == [street_id("Pudding Lane")]
  expect game.you.takings == 1100 + 242 - 110
  expect game.you.purse == 1000 - 190 - 600 + 1232
  expect game.week == 2 and game.cakes_booked() == 0
}

test "the rival with lower takings signs first, and Bruno does on a tie" {
  lead = each(-1, 0, 1)

  // This week has no weddings, so the takings stay as they are set here.
  var game = Game { ..Game(2, kind: :cutthroat), weddings: [] }
  for (shop, fee) in [(Shop.bruno, 100 + lead), (Shop.odile, 100)] {
    // So slow a cake gets no tip.
    cake = deliver(game.streets, game.bakery(shop), announce(2, 1)[0], 1, fee)
    game.delivered.push(Delivery { ..cake, minutes: 25 })
    if shop == :bruno { game.bruno.earn(fee) } else { game.odile.earn(fee) }
  }

  order = game.end_week().signings.map(signing => signing.theirs.shop)
  expect order == if lead > 0 { [Shop.odile, :bruno] } else { [Shop.bruno, :odile] }
}
