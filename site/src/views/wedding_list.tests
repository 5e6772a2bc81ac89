import test_tabs { css }
import ../helpers { open_game }

with test_tabs

test "each wedding is listed with the fee for the tallest cake that can get there" {
  tab = open_game()
  expect tab.texts(css(".who small"))[..2] == ["Opera · wants 3", "Fish Hall · wants 6"]

  // Two tiers list at £60. The first two are matched, and the rest are beaten in richer parts.
  expect tab.texts(css(".best b")) == ["£49", "£45", "£39", "£39", "£39", "£39"]
  expect tab.texts(css(".best small")) == List.filled(6, "for 2 tiers")
}

test "an open wedding shows its fees, its route and its earnings" {
  tab = open_game()
  tab.click("Bea & Jude")
  expect tab.texts(css(".ladder small")) == ["£19", "£39", "£117"]
  expect tab.texts(css(".ladder .locked b")) == ["3"]
  expect tab.is_visible(
    "Fees are 30% higher in the Vineyards. Bruno can bring 3 tiers, so the fee is halved."
  )
  expect tab.is_visible("19 min by Herring Quay → Rope Walk → Oar Lane → Milk Lane")
  expect tab.is_visible("£39 fee + £2 tip for speed = £41")
}

test "a cake over the limit can't be booked, and the page says what's in the way" {
  tab = open_game()
  tab.click("Kit & Dara")
  expect tab.is_visible("Book 2 tiers")
  tab.click("3 tiers")
  expect tab.count(css(".details .primary")) == 0
  expect tab.has_text(css(".obstacles"), "£190 of paving")
    and tab.has_text(css(".obstacles"), "Pudding Lane")
}

test "a third wedding has to wait for a cancellation" {
  tab = open_game()
  for couple in ["Kit & Dara", "Olive & Elio"] {
    tab.click(couple)
    tab.double_click("Book 2 tiers")
  }

  tab.click("Bea & Jude")
  expect tab.has_text(css(".obstacles"), "Your oven is full") and not tab.is_visible("Book 2 tiers")
  tab.click("Kit & Dara")
  tab.click("Cancel the booking")
  tab.click("Bea & Jude")
  tab.click("Book 2 tiers")
  expect tab.texts(css(".booked .who b")) == ["Olive & Elio", "Bea & Jude"]
}

test "the reminder about the Countess gives the player's own limit at the Castle" {
  tab = open_game(moves: [:pave(2), :book(:fish_hall, 6), :end_week, :buy(:driver)])
  expect tab.has_text(css(".countess"), "So far you could bring 3.")
}

test "an agreed fee stands when paving lets a rival match the cake" {
  // Herring Quay opens the Fish Hall to the player, and then Tar Alley opens it to Bruno.
  tab = open_game(moves: [:pave(2), :book(:fish_hall, 4), :pave(7)])
  expect tab.texts(css(".booked .best b")) == ["£200"]
  tab.click("Olive & Elio")
  expect tab.texts(css(".ladder small"))[3] == "£200"
  tab.click("Cancel the booking")
  expect tab.texts(css(".ladder small"))[3] == "£150"
}
