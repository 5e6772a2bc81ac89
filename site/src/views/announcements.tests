// What a screen reader says of the buttons.
import test_tabs { BrowserTab, css }
import ../helpers { open_game, pave, wedding_of }

with test_tabs

fn names(tab: BrowserTab, selector: Str) -> List<Text> {
  tab.texts(css(selector)).map(shown => tab.name_of(css(selector, text: shown)))
}

test "a wedding announces its venue and fee, and each height its fee and any lock" {
  tab = open_game()
  expect tab.name_of(wedding_of("Olive & Elio"))
    == "Olive & Elio, Fish Hall, wants 6 tiers, £45 for 2 tiers"
  tab.click(wedding_of("Olive & Elio"))
  expect names(tab, ".ladder button") == [
    "1 tier, £15", "2 tiers, £45", "3 tiers, £120, locked", "4 tiers, £200, locked",
    "5 tiers, £320, locked", "6 tiers, £520, locked",
  ]
}

test "a suggested street announces what it would gain" {
  tab = open_game()
  tab.click("Paving")
  suggested = names(tab, ".suggestions button")
  expect suggested[0] == "Pudding Lane, Taller cakes at 6 venues"
  expect suggested[4] == "Herring Quay, Taller cakes at 2 venues"
}

test "what's announced keeps up with a booking and with paving" {
  tab = open_game()
  for step in [wedding_of("Kit & Dara"), "Book 2 tiers"] { tab.click(step) }
  expect tab.name_of(wedding_of("Kit & Dara")) == "Kit & Dara, Opera, wants 3 tiers, £49 Booked 2"
  expect names(tab, ".ladder button")[2] == "3 tiers, £132, locked"
  pave(tab, "Pudding Lane (cobbles)")
  expect tab.name_of(wedding_of("Kit & Dara"))
    == "Kit & Dara, Opera, wants 3 tiers, £49 Booked 2, could be 3"
  expect names(tab, ".ladder button")[2] == "3 tiers, £132"
}

test "a wedding that's out of reach announces that, and no fee" {
  tab = open_game(moves: List.filled(11, :end_week))
  expect tab.name_of(wedding_of("The Countess"))
    == "The Countess & Lord Fig, Castle, wants 7 tiers, Out of reach"
}
