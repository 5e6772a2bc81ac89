import test_tabs { css }
import ../helpers { ground, open_game, plan_first_week }

with test_tabs

test "the next springs and driver are on offer, but cost more than a new shop has" {
  tab = open_game()
  tab.click("Cart")
  expect tab.texts(css(".sheet b")) == ["Leaf springs", "Careful Marta, who keeps 10% of each fee"]
  expect tab.is_disabled("Fit for £1,400") and tab.is_disabled("Hire for £600")
}

test "a steadier driver makes seven tiers possible, and takes a cut" {
  tab = open_game()
  plan_first_week(tab)
  for step in ["Deliver!", "Skip ahead", "On to week 2", "Cart", "Hire for £600"] {
    tab.click(step)
  }

  expect tab.is_visible("Paved 7 tiers") and ground(tab, :fish_hall) == "#bd9dbe"
  expect tab.is_disabled("Hire for £3,000")
  tab.click("Weddings")
  tab.click(css(".weddings li:first-child .heading"))

  // Four tiers can now cross the brick to the Lighthouse, in 13 minutes.
  expect tab.is_visible("£200 fee + £24 tip for speed − £20 for the driver = £204")
}
