// The order in which the rivals take the weddings that are left, in new seasons and in old saves.
import test_tabs { BrowserTab, css }
import ../helpers { open_game, open_with, purses, skip_to_report, skip_week }

with test_tabs

fn cakes(tab: BrowserTab) -> List<Text> {
  pay = tab.texts(css(".arrivals li > b"))
  List.filled_by(pay.size, at => "{tab.texts(css(".arrivals p"))[at]}, {pay[at]}")
}

fn standings(tab: BrowserTab) -> List<Text> {
  if tab.is_visible("Rivals") { tab.click("Rivals") }
  tab.texts(css(".standings p"))
}

test "once Odile's oven is full, Bruno takes the wedding that's richest for him" {
  tab = open_game(moves: [:end_week], seed: 5)
  skip_to_report(tab)
  expect cakes(tab) == [
    "Bruno · 3 tiers to the Villa Rosa, £170",
    "Bruno · 3 tiers to the Fish Hall, £132",
    "Odile · 4 tiers to the Hermitage, £275",
    "Odile · 3 tiers to the Gatehouse, £200",
  ]
  tab.click("On to week 3")
  expect standings(tab) == ["Odile £837", "Bruno £484", "You £0"]
}

test "of two weddings that are as rich, the earlier in the list gets the cake" {
  tab = open_game(seed: 73)
  skip_to_report(tab)
  expect cakes(tab) == [
    "Bruno · 3 tiers to the Wine Press, £188",
    "Bruno · 3 tiers to the Windmill, £182",
    "Odile · 2 tiers to the Castle, £102",
    "Odile · 2 tiers to the Villa Rosa, £78",
  ]
  tab.click("On to week 2")
  expect standings(tab) == ["Bruno £370", "Odile £180", "You £0"]
}

test "a season that was saved under the old order goes on under it" {
  tab = open_with(`{"seed":5,"kind":"friendly","moves":["end_week"]}`)
  skip_to_report(tab)
  expect cakes(tab)[1] == "Bruno · 2 tiers to the Old Baths, £70"
  tab.click("On to week 3")
  expect standings(tab)[1] == "Bruno £422"
  tab.reload()
  expect standings(tab)[1] == "Bruno £422"
}

test "an old season keeps its results, and its replay has the new order" {
  set_time_limit(5m)
  weeks = List.filled(12, `"end_week"`).join(",")
  tab = open_with(`{"seed":49,"kind":"friendly","moves":[` + weeks + "]\}")
  expect standings(tab) == ["Bruno £15,668", "Odile £8,509", "You £0"]
  for step in ["Replay this town", "Start over"] { tab.click(step) }
  for _ in 0..12 { skip_week(tab) }
  expect standings(tab) == ["Odile £11,096", "Bruno £10,179", "You £0"]
  tab.reload()
  expect standings(tab) == ["Odile £11,096", "Bruno £10,179", "You £0"]
}

// Who would sign what, without the minutes or the player's own cake.
fn foretold(tab: BrowserTab) -> List<Text> {
  tab.click("Diary")
  tab.texts(css(".forecast p")).map(line => {
    (cake, rest) = line.cut_text(" in ")
    paving = rest?.cut_text(" minutes ").1?.cut_text(", against").0 else panic("nothing is signed")
    "{cake} {paving}"
  })
}

test "the diary of an old cutthroat save goes by the old order, and so does its Saturday" {
  tab = open_with(`{"seed":5,"kind":"cutthroat","moves":["end_week","end_week"]}`)
  expect foretold(tab) == [
    "Bruno would sign Felix & Pearl at the Customs House, with 5 tiers and no paving",
    "Odile would sign Lena & Greta at the Library, with 6 tiers after paving Almond Street",
  ]
  skip_week(tab)
  tab.reload()
  expect standings(tab) == ["Odile £1,516", "Bruno £1,226", "You £0"]
  expect purses(tab) == ["£311 to spend", "£196 to spend"]
}

test "the same weeks of a new cutthroat season lead to other signings" {
  tab = open_game(seed: 5, kind: :cutthroat)
  for _ in 0..2 { skip_week(tab) }
  expect foretold(tab) == [
    "Bruno would sign Lena & Greta at the Library, with 5 tiers after paving Almond Street",
    "Odile would sign Felix & Pearl at the Customs House, with 5 tiers and no paving",
  ]
  skip_week(tab)
  tab.reload()
  expect standings(tab) == ["Odile £1,516", "Bruno £1,288", "You £0"]
  expect purses(tab) == ["£103 to spend", "£466 to spend"]
}
