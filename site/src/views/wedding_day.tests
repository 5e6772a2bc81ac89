import test_tabs { css, wait }
import ../drawing/geometry { position }
import ../helpers { book_kit_and_dara, color, middle_of, open_game, plan_first_week, purse }

with test_tabs

test "the cart drives its route, and each cake is paid for as it arrives" {
  tab = open_game()
  tab.set_frame_rate(4)
  plan_first_week(tab)
  tab.double_click("Deliver!")
  expect tab.is_visible("Pudding Lane: paved, safe for 6")
  expect color(tab, "#marks", middle_of("Broad Street")) == "#f4b942"
  wait(1500ms)
  expect tab.is_visible("Broad Street: flagstones, safe for 4")
  expect tab.count(css(".arrivals .shop-you > b")) == 0
  wait(1s)
  expect tab.texts(css(".arrivals .shop-you > b")) == ["£155"]
  wait(20s)
  expect tab.is_visible("On to week 2")
}

test "the day's report adds up, and the money is there next week" {
  tab = open_game()
  plan_first_week(tab)
  tab.click("Deliver!")
  tab.click("Skip ahead")
  expect tab.texts(css(".arrivals p")) == [
    "You · 3 tiers to the Opera",
    "You · 6 tiers to the Fish Hall",
    "Bruno · 3 tiers to the Dairy",
    "Bruno · 3 tiers to the Villa Rosa",
    "Odile · 3 tiers to the Cloister",
    "Odile · 3 tiers to the Bandstand",
  ]

  // These are £132 with a tip of 18%, and £520 with one of 22%.
  expect tab.texts(css(".arrivals .shop-you > b")) == ["£155", "£634"]
  expect tab.is_visible("You earned £789.")
  tab.double_click("On to week 2")
  expect tab.texts(css(".figures dd")) == ["2 of 12", "£789", "£794"]
  expect tab.is_visible("0 of 2 cakes booked") and tab.count(css("dialog")) == 0
}

test "a week with no bookings is only skipped after asking" {
  tab = open_game()
  tab.click("Skip this week")
  tab.click("Keep planning")
  tab.click("Skip this week")
  tab.click("Skip it")
  tab.click("Skip ahead")
  expect tab.is_visible("You earned £0.") and purse(tab) == "£350"
}

test "what the news says of a rival shows in their limits next week" {
  tab = open_game()
  plan_first_week(tab)
  tab.click("Deliver!")
  tab.click("Skip ahead")
  expect tab.is_visible("Bruno is hiring a steadier driver.")
  expect tab.is_visible("Odile is paving Gull Rise, which you can use too.")
  tab.click("On to week 2")
  tab.click("Bruno")
  expect tab.is_visible("Cobbles 3 tiers")
}

test "the cart is drawn setting out from the bakery, even on a street that's listed the other way" {
  tab = open_game(moves: [:book(:fish_hall, 2)])
  tab.set_frame_rate(1)
  tab.click("Deliver!")
  donkey = position(:your_bakery).plus(-33.0, -10.0)
  expect color(tab, "#marks", donkey) == "#9b918d"
}

test "a double click on Skip ahead leaves the report open" {
  tab = open_game()
  book_kit_and_dara(tab)
  tab.click("Deliver!")
  tab.double_click("Skip ahead")
  expect tab.is_visible("Not a crumb out of place!") and tab.is_visible("You earned £57.")
  expect tab.is_visible("On to week 2")
}

test "with reduced motion, the finished report is shown at once" {
  tab = open_game()
  tab.set_reduced_motion(true)
  book_kit_and_dara(tab)
  tab.click("Deliver!")
  expect tab.texts(css(".desk footer > *")) == ["You earned £57.", "On to week 2"]
  expect Shop.all.map(shop => tab.texts(css(".arrivals .shop-{shop.name} > b")).join(" and "))
    == ["£57", "£188 and £170", "£177 and £163"]
}

test "the close view follows Bruno's cart when the player's stays at home" {
  tab = open_game()
  for step in ["Skip this week", "Skip it"] { tab.click(step) }
  expect tab.name_of(css("#close-up")) == "A cart with 3 tiers aboard"
  expect tab.texts(css(".close-up figcaption")) == ["Butter Lane: flagstones, safe for 4"]
}
