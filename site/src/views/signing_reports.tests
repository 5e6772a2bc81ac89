// What the page shows of the rivals' signings, on Saturday and in the week after.
import test_tabs { css }
import ../helpers {
  color, heart, middle_of, open_game, open_with, pave, purses, skip_to_report, wedding_of,
}

with test_tabs

test "Saturday tells who signed what, a reload keeps it, and the cakes arrive as signed" {
  set_time_limit(2m)
  tab = open_game(kind: :cutthroat)
  skip_to_report(tab)
  expect tab.texts(css(".news")) == [
    "Bruno is hiring a steadier driver.",
    "Odile is paving Encore Street, which you can use too.",
    "Odile signs Ada & Edith at the Sailors’ Chapel, 5 tiers for £320, and pays £210 to pave Gull Rise.",
    "Bruno signs Lena & Otto at the Dairy, 4 tiers for £260, and paves nothing.",
  ]
  expect tab.count(css("[aria-live] .signing")) == 2
  tab.click("On to week 2")
  if each(false, true) { tab.reload() }

  expect tab.name_of(wedding_of("Ada & Edith"))
    == "Ada & Edith, Sailors’ Chapel, wants 5 tiers, Odile signed 5 tiers"
  expect tab.texts(css(".signed .best > *"))
    == ["Odile", "signed 5 tiers", "Bruno", "signed 4 tiers"]
  for couple in ["Ada & Edith", "Lena & Otto"] {
    tab.click(wedding_of(couple))
    expect tab.has_text(css(".details"), "You can’t book it")
      and tab.count(css(".details button")) == 0
  }

  expect purses(tab) == ["£108 to spend", "£235 to spend"]
  skip_to_report(tab)
  expect tab.texts(css(".arrivals li > *")) == [
    "Bruno · 4 tiers to the Dairy", "£288",
    "Bruno · 3 tiers to the Cloister", "£141",
    "Odile · 5 tiers to the Sailors’ Chapel", "£390",
    "Odile · 3 tiers to the Rose Garden", "£136",
  ]
}

test "a signed wedding's heart is in its rival's color, and opening it draws no route" {
  tab = open_game(moves: [:end_week], kind: :cutthroat)
  expect heart(tab, :sailors_chapel) == "#63339c" and heart(tab, :dairy) == "#22509b"
  expect heart(tab, :lighthouse) == "#e8364f"
  tab.click(wedding_of("Basil & Felix"))
  expect color(tab, "#marks", middle_of("Sugar Quay")) == "#f4b942"
  tab.click(wedding_of("Ada & Edith"))
  expect color(tab, "#marks", middle_of("Sugar Quay")) == "clear"
}

test "a wedding stays signed when the player's cake becomes the better one" {
  tab = open_game(moves: [:end_week], seed: 25, kind: :cutthroat)
  tab.click(wedding_of("Cleo & Nell"))
  pave(tab, "Pudding Lane (rubble)")
  expect tab.texts(css(".details > *")) == [
    "Odile has signed this wedding, and will bring 3 tiers. You can’t book it, whatever you improve.",
    "Your own best today would be 3 tiers in 22 minutes.",
  ]

  skip_to_report(tab)
  expect tab.texts(css(".arrivals .shop-odile > *"))[..2]
    == ["Odile · 3 tiers to the Wine Press", "£142"]
}

test "the report names every street that a rival paves to sign" {
  tab = open_game(moves: List.filled(4, :end_week), kind: :cutthroat)
  skip_to_report(tab)
  expect tab.texts(css(".signing.shop-bruno"))
    .join("")
    .ends_with(
      "at the Observatory, 7 tiers for £1,700, and pays £1,100 to pave Lovers’ Lane, The Rattle and Star Terrace."
    )
}

test "the report says so when a rival can sign nothing" {
  tab = open_game(seed: 56, kind: :cutthroat)
  skip_to_report(tab)
  expect tab.texts(css(".signing")).map(news => news.ends_with(" signs nothing.")) == [false, true]
  tab.click("On to week 2")
  expect tab.count(css(".signed")) == 1
}

test "there's no news of signings in a friendly season, or after the last week" {
  tab = if each(true, false) {
    open_game()
  } else {
    open_game(moves: List.filled(11, :end_week), kind: :cutthroat)
  }

  skip_to_report(tab)
  expect tab.is_visible("You earned £0.") and tab.count(css("#signings")) == 0
}

test "a save from before there were signings plays as it did" {
  tab = open_with(`{"seed":2,"moves":["end_week"]}`)
  expect tab.is_visible("Friendly season") and tab.count(css(".signed")) == 0
  expect purses(tab)[1] == "£445 to spend"
  tab.click("Paving")
  expect tab.texts(css("#street option")).has("Gull Rise (rubble)")
  for step in ["Weddings", wedding_of("Ada & Edith"), "Book 4 tiers"] { tab.click(step) }
  expect tab.texts(css(".booked .best b")) == ["£200"]
}
