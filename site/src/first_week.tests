// The first week that README.md gives, with each of its figures. Change the two together.
import test_tabs { css }
import ./helpers { height_of, open_with, purse, wedding_of }

test "the README's first week plays as it's shown" with test_tabs {
  tab = open_with(`{"seed":2,"order":"one_at_a_time"}`)
  expect purse(tab) == "£350"

  tab.click(wedding_of("Kit & Dara"))
  expect tab.texts(css(".open .who small, .open .best > *"))
    == ["Opera · wants 3", "£49", "for 2 tiers"]
  tab.click(height_of(3))
  expect tab.texts(css(".obstacles button")) == ["Pudding Lane"]

  for step in ["Pudding Lane", "Pave it for £190", "Book 3 tiers"] { tab.click(step) }
  expect tab.texts(css(".booked .best b")) == ["£132"]

  for step in [
    wedding_of("Olive & Elio"), height_of(6), "Herring Quay", "Pave it for £155", "Book 6 tiers",
  ] {
    tab.click(step)
  }

  expect tab.texts(css(".booked .best b")) == ["£132", "£520"] and purse(tab) == "£5"

  for step in ["Deliver!", "Skip ahead"] { tab.click(step) }
  expect tab.texts(css(".arrivals .shop-you > b")) == ["£155", "£634"]
  expect tab.texts(css(".news"))
    == ["Bruno is hiring a steadier driver.", "Odile is paving Gull Rise, which you can use too."]

  tab.click("On to week 2")
  expect tab.texts(css(".figures dd")) == ["2 of 12", "£789", "£794"]
}
