import ../fixtures { street_id }

test "nothing is bought twice, or on credit" {
  var game = plain_game(:cobbles, purse: 790)
  lane = street_id("Pudding Lane")
  expect game.pave(lane) and not game.pave(lane)
  expect not game.pave(-1) and not game.pave(50)
  expect not game.buy(:springs) and game.buy(:driver)
  expect game.you.purse == 0 and not game.pave(0)
}
