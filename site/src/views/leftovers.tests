// The order in which the rivals take the weddings that are left, in new seasons and in old saves.
import test_tabs { BrowserTab, css }
import ../helpers { open_game, open_with, skip_to_report, skip_week }

with test_tabs

fn cakes(tab: BrowserTab) -> List<Text> {
  pay = tab.texts(css(".arrivals li > b"))
  List.filled_by(pay.size, at => "{tab.texts(css(".arrivals p"))[at]}, {pay[at]}")
}

fn standings(tab: BrowserTab) -> List<Text> {
  if tab.is_visible("Rivals") { tab.click("Rivals") }
  tab.texts(css(".standings p"))
}

test "once Odile's oven is full, Bruno takes the wedding that's richest for him" {
  tab = open_game(moves: [:end_week], seed: 5)
  skip_to_report(tab)
  expect cakes(tab) == [
    "Bruno · 3 tiers to the Villa Rosa, £170",
    "Bruno · 3 tiers to the Fish Hall, £132",
    "Odile · 4 tiers to the Hermitage, £275",
    "Odile · 3 tiers to the Gatehouse, £200",
  ]
  tab.click("On to week 3")
  expect standings(tab) == ["Odile £837", "Bruno £484", "You £0"]
}

test "of two weddings that are as rich, the earlier in the list gets the cake" {
  tab = open_game(seed: 73)
  skip_to_report(tab)
  expect cakes(tab) == [
    "Bruno · 3 tiers to the Wine Press, £188",
    "Bruno · 3 tiers to the Windmill, £182",
    "Odile · 2 tiers to the Castle, £102",
    "Odile · 2 tiers to the Villa Rosa, £78",
  ]
  tab.click("On to week 2")
  expect standings(tab) == ["Bruno £370", "Odile £180", "You £0"]
}

test "a season that was saved under the old order goes on under it" {
  tab = open_with(`{"seed":5,"kind":"friendly","moves":["end_week"]}`)
  skip_to_report(tab)
  expect cakes(tab)[1] == "Bruno · 2 tiers to the Old Baths, £70"
  tab.click("On to week 3")
  expect standings(tab)[1] == "Bruno £422"
  tab.reload()
  expect standings(tab)[1] == "Bruno £422"
}

test "an old season keeps its results, and its replay has the new order" {
  set_time_limit(5m)
  weeks = List.filled(12, `"end_week"`).join(",")
  tab = open_with(`{"seed":49,"kind":"friendly","moves":[` + weeks + "]\}")
  expect standings(tab) == ["Bruno £15,668", "Odile £8,509", "You £0"]
  for step in ["Replay this town", "Start over"] { tab.click(step) }
  for _ in 0..12 { skip_week(tab) }
  expect standings(tab) == ["Odile £11,096", "Bruno £10,179", "You £0"]
  tab.reload()
  expect standings(tab) == ["Odile £11,096", "Bruno £10,179", "You £0"]
}
