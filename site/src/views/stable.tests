import test_tabs { css }
import ../helpers { open_game }

with test_tabs

test "the next springs and driver are on offer, but cost more than a new shop has" {
  tab = open_game()
  tab.click("Cart")
  expect tab.texts(css(".sheet b")) == ["Leaf springs", "Careful Marta, who keeps 10% of each fee"]
  expect tab.is_disabled("Fit for £1,400") and tab.is_disabled("Hire for £600")
}
