test "a saved move that the rules refuse is left out" {
  game = History {
    seed: 2,
    moves: [:book(:opera, 7), :pave(99), :buy(:springs), :book(:opera, 2)],
  }.replay()

  expect game.weddings[0].booking?.tiers == 2 and game.you.purse == 350
}

test "nothing can be done once the season is over" {
  var game = History { seed: 2, moves: List.filled(12, :end_week) }.replay()
  expect game.is_over and not make_move(edit game, :pave(0)) and not make_move(edit game, :end_week)
}
