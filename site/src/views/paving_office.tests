import test_tabs { css }
import ../helpers { choose_street, ground, height_of, open_game, pave, purse, wedding_of }

with test_tabs

test "paving costs what the estimate says, and changes the map and the fees" {
  tab = open_game()
  tab.click(wedding_of("Kit & Dara"))
  tab.click(height_of(3))
  tab.click("Pudding Lane")

  // Flagstones and brick lead on from the Market to the five other venues in Old Town.
  expect tab.texts(css(".bill small"))
    == ["No gain in reach", "No gain in reach", "Taller cakes at 6 venues"]
  expect tab.texts(css(".bill li > b:last-child")) == ["£190", "£0", "£0", "£190"]
  tab.click("Pave it for £190")
  expect purse(tab) == "£160" and ground(tab, :opera) == "#fab3a5"

  // Paving has also taken a minute off Pudding Lane.
  expect tab.is_visible("7 min by Pudding Lane → Broad Street")
  tab.click("Book 3 tiers")
  expect tab.texts(css(".booked .best b")) == ["£132"]
}

test "a rival who gains splits the bill" {
  tab = open_game()
  choose_street(tab, "Tar Alley (rubble)")
  expect tab.texts(css(".bill li > b:last-child")) == ["£225", "£50", "£0", "£175"]
  tab.type("Street", "Encore Street (rubble)")
  expect tab.texts(css(".bill small"))
    == ["No gain in reach", "Taller cakes at 6 venues", "No gain in reach"]
  expect tab.texts(css(".bill li > b:last-child")) == ["£245", "£0", "£81", "£164"]
  tab.double_click("Pave it for £164")
  expect purse(tab) == "£186"
}

test "paving that's too dear says how much is missing" {
  tab = open_game()
  pave(tab, "Pudding Lane (cobbles)")
  tab.type("Street", "Toll Street (cobbles)")
  expect tab.is_disabled("Pave it for £200") and tab.is_visible("You need £40 more.")
}

test "a booked cake can grow after paving" {
  tab = open_game()
  tab.click(wedding_of("Olive & Elio"))
  tab.click("Book 2 tiers")
  pave(tab, "Herring Quay (cobbles)")
  expect tab.is_visible("Booked 2, could be 6")
  tab.click("Change to 6 tiers")
  expect tab.texts(css(".booked .best b")) == ["£520"]
}

test "the surveyor puts the widest gains first, and then the cheapest" {
  tab = open_game()
  tab.click("Paving")

  // The first four each open six venues, for £190, £200, £210 and £225. The last opens two.
  expect tab.texts(css(".suggestions b"))
    == ["Pudding Lane", "Toll Street", "Gull Rise", "Cliff Path", "Herring Quay"]
}

test "with no wedding open, a paved street keeps its card, and the surveyor moves on" {
  tab = open_game()
  pave(tab, "Pudding Lane (cobbles)")
  expect tab.texts(css(".sheet p"))
    == ["This street is paved, and your cart can carry 6 tiers along it."]
  expect tab.count(css(".sheet button")) == 0
  tab.click("See the surveyor’s suggestions")
  expect tab.texts(css(".suggestions b"))
    == ["Gull Rise", "Cliff Path", "Encore Street", "Ink Street", "Pilgrim Way"]
  expect tab.texts(css(".suggestions small")) == List.filled(5, "Taller cakes at 6 venues")
  tab.click("Rivals")
  expect tab.texts(css(".standings p")) == ["Bruno £0", "Odile £0", "You £0"]
}
