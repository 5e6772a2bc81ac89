import ./game { Game }

test "a cart follows each route in turn, whichever way its streets are listed" {
  var game = Game(2)
  expect game.book(:opera, 2) and game.book(:fish_hall, 2)
  runs = schedule(game.deliveries()).filter(run => run.delivery.shop == :you)

  // The Opera is eight minutes away. Herring Quay takes five, and is listed from the Fish Hall.
  expect current_run(runs, :you, 12.9) == runs[0] and current_run(runs, :you, 13.0) == runs[1]
  expect runs[0].spot_at(game.streets, 5.0)?.fraction == 0.25
  expect runs[0].spot_at(game.streets, 8.0) is none
  expect runs[1].spot_at(game.streets, 14.25)
    == Spot { street: game.streets[2], fraction: 0.75, is_heading_left: true }
}
