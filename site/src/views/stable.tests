import test_tabs { css }
import ../helpers { ground, open_game, open_with, plan_first_week, purse }

with test_tabs

test "the next springs and driver are on offer, but cost more than a new shop has" {
  tab = open_game()
  tab.click("Cart")
  expect tab.texts(css(".sheet b")) == ["Leaf springs", "Careful Marta, who keeps 10% of each fee"]
  expect tab.is_disabled("Fit for £1,400") and tab.is_disabled("Hire for £600")
}

test "a steadier driver makes seven tiers possible, and takes a cut" {
  tab = open_game()
  plan_first_week(tab)
  for step in ["Deliver!", "Skip ahead", "On to week 2", "Cart", "Hire for £600"] {
    tab.click(step)
  }

  expect tab.is_visible("Paved 7 tiers") and ground(tab, :fish_hall) == "#bd9dbe"
  expect tab.is_disabled("Hire for £3,000")
  tab.click("Weddings")
  tab.click(css(".weddings li:first-child .heading"))

  // Four tiers can now cross the brick to the Lighthouse, in 13 minutes.
  expect tab.is_visible("£200 fee + £24 tip for speed − £20 for the driver = £204")
}

// This is in week 8, with enough to hire both drivers.
const rich_save = `{"seed":2,"kind":"friendly","order":"one_at_a_time","moves":[`
  + `{"pave":9},{"pave":2},{"book":["opera",3]},{"book":["fish_hall",6]},"end_week",`
  + `{"pave":16},{"pave":32},{"pave":38},{"book":["rose_garden",6]},{"book":["cloister",4]},`
  + `"end_week",{"book":["rose_garden",5]},{"book":["library",5]},"end_week",`
  + `{"pave":40},{"book":["cloister",6]},{"book":["ropeyard",4]},"end_week",`
  + `{"pave":0},{"book":["boathouse",6]},{"book":["library",5]},"end_week",`
  + `{"pave":8},{"book":["guildhall",6]},{"book":["rose_garden",4]},"end_week",`
  + `{"book":["fish_hall",6]},{"book":["guildhall",4]},"end_week"]}`

test "a double click hires only one driver, and there's none better than the next" {
  tab = open_with(rich_save)
  expect tab.is_visible("8 of 12") and purse(tab) == "£3,995"
  tab.click("Cart")
  tab.double_click("Hire for £600")
  expect purse(tab) == "£3,395"
  expect tab.is_visible("Now: Careful Marta, who keeps 10% of each fee")
  tab.click("Hire for £3,000")
  expect purse(tab) == "£395"
  expect tab.texts(css(".sheet.driver small")) == ["There’s none better in town."]
  expect tab.texts(css(".surface-key li"))
    == ["Rubble 3 tiers", "Cobbles 4 tiers", "Brick 5 tiers", "Flagstones 6 tiers", "Paved 7 tiers"]
}
