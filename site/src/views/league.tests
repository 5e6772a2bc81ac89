import test_tabs { css }
import ../helpers { open_game }
import ../rules/history { Move }

with test_tabs

test "the league ranks the shops by takings" {
  tab = open_game(moves: [:pave(2), :book(:fish_hall, 6), :end_week])
  tab.click("Rivals")
  expect tab.texts(css(".standings p"))[0] == "You £634"
  expect tab.texts(css(".standings small"))[0] == "Bare axle, Cousin Pip, £829 to spend"
  expect tab.count(css(".won")) == 0
}

test "the table gives each shop's limit at a venue" {
  tab = open_game()
  tab.click("Rivals")
  cells = tab.texts(css("tbody td")).filter(cell => cell != "")
  expect cells[..4] == ["Abbey", "2", "2", "3"] and cells[28..32] == ["Dairy", "4", "2", "2"]
}

test "the results name the winner, and a rival's cake for the Countess wins the player nothing" {
  // In this town Odile takes the most, and gets seven tiers to the Countess.
  tab = open_game(moves: List.filled(12, Move.end_week), seed: 3)
  expect tab.texts(css(".day")) == ["Odile takes the cake"] and tab.count(css(".won")) == 0
  expect tab.texts(css(".standings p")) == ["Odile £15,212", "Bruno £8,648", "You £0"]
  expect tab.has_text(css(".summary"), "You delivered 0 cakes,")
}
