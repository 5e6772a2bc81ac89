import test_tabs { BrowserTab, css, open_tab }
import ../drawing/geometry { heart_position }
import ../helpers {
  choose_street, click_map, color, heart, height_of, middle_of, open_game, pave, purse,
  skip_to_report, wedding_of,
}
import ../rules/game { Kind }
import ../rules/history { Move }
import ../rules/town { Address }

with test_tabs

fn open_diary(moves: List<Move> = [], seed: Int = 2, kind: Kind = :cutthroat) -> BrowserTab {
  tab = open_game(moves: moves, seed: seed, kind: kind)
  tab.click("Diary")
  tab
}

test "the diary lists next week's six, with the tallest cake today, in both kinds of season" {
  tab = open_diary(kind: each(Kind.all))
  expect tab.texts(css(".diary .who > :not(strong), .diary .best > *"))
      .chunks(4)
      .map(row => row.join(" | "))
    == [
      "Basil & Felix | Lighthouse · wants 5 | 3 tiers | in 13 min",
      "Bea & Kit | Belfry · wants 4 | 2 tiers | in 12 min",
      "Mabel & Tess | Rose Garden · wants 6 | 2 tiers | in 17 min",
      "Ada & Edith | Sailors’ Chapel · wants 5 | 4 tiers | in 8 min",
      "Rafa & Ivo | Cloister · wants 4 | 2 tiers | in 20 min",
      "Lena & Otto | Dairy · wants 4 | 2 tiers | in 19 min",
    ]
  expect tab.name_of(wedding_of("Bea & Kit"))
    == "Bea & Kit, Belfry, wants 4 tiers, 2 tiers in 12 min"
}

test "a wedding in the diary shows its route or what's in the way, and can't be booked" {
  tab = open_diary()
  saved = tab.stored(:local, "season")
  tab.click(wedding_of("Basil & Felix"))
  expect tab.is_visible("13 min by Sugar Quay → Anchor Row → Beacon Road")
  expect color(tab, "#marks", middle_of("Anchor Row")) == "#f4b942"
  expect tab.texts(css(".details button")) == ["1", "2", "3", "4", "5"]
  expect tab.name_of(css(".ladder button", text: "4")) == "4 tiers, locked"
  tab.click(height_of(4))
  expect tab.texts(css(".obstacles button")) == ["Beacon Road"]
  expect tab.stored(:local, "season") == saved and purse(tab) == "£350"

  // Paving leads back to the diary.
  for step in ["Beacon Road", css(".sheet .primary")] { tab.click(step) }
  expect tab.texts(css(".diary .open .best > *")) == ["4 tiers", "in 11 min"]
}

test "the map shows one week's hearts at a time, and a venue in both opens the one on show" {
  tab = open_game()
  expect heart(tab, :opera) == "#e8364f" and heart(tab, :belfry) == "clear"
  click_map(tab, heart_position(:dairy))
  expect tab.texts(css(".open .who b")) == ["Bea & Jude"] and tab.count(css(".map-notice p")) == 0

  tab.click("Diary")
  expect tab.texts(css(".map-notice")) == ["Next week’s weddings"] and tab.count(css(".open")) == 0
  expect heart(tab, :opera) == "clear" and heart(tab, :belfry) == "#fffaf0"
  click_map(tab, heart_position(:dairy))
  expect tab.texts(css(".diary .open .who b")) == ["Lena & Otto"]

  tab.click("Weddings")
  expect heart(tab, :opera) == "#e8364f" and tab.count(css(".open, .map-notice p")) == 0
}

test "week 11's diary has the Countess, and week 12 has no diary" {
  set_time_limit(2m)
  tab = open_diary(moves: List.filled(10, :end_week))
  tab.click(wedding_of("The Countess"))
  expect tab.texts(css(".open .best")) == ["Out of reach"] and tab.texts(css(".ladder b")) == ["7"]
  expect tab.has_text(css(".obstacles"), "Your cart needs springs or a steadier driver.")

  mover = if each(true, false) { tab } else { open_tab("/") }
  skip_to_report(mover)
  expect mover.count(css(".map-notice p")) == 0
  mover.click("On to week 12")
  expect tab.texts(css("[role=tab]")) == ["Weddings", "Paving", "Cart", "Rivals"]
  expect tab.count(css(".diary, .open, .map-notice p")) == 0 and heart(tab, :castle) == "#e8364f"
}

fn forecast(tab: BrowserTab) -> List<Text> { tab.texts(css(".forecast p")) }

fn signed(tab: BrowserTab) -> List<Text> { tab.texts(css(".signed .who b, .signed .best > *")) }

fn name_tag(tab: BrowserTab, venue: Address) -> Text {
  color(tab, "#marks", heart_position(venue).plus(0.0, -34.5))
}

const at_the_dairy = "Lena & Otto at the Dairy, with 4 tiers in 4 minutes and no paving, "
  + "against your 2 tiers in 19 minutes by then."

test "the diary says who would sign what, in words, in the list and on the map" {
  tab = open_diary()
  expect forecast(tab) == [
    "Odile would sign Ada & Edith at the Sailors’ Chapel, with 5 tiers in 3 minutes "
      + "after paving Gull Rise, against your 4 tiers in 8 minutes by then.",
    "Bruno would sign {at_the_dairy}",
  ]
  expect tab.texts(css(".at-risk .who > :not(small)"))
    == ["Ada & Edith", "Odile would sign", "Lena & Otto", "Bruno would sign"]
  expect tab.name_of(wedding_of("Lena & Otto"))
    == "Lena & Otto, Dairy, wants 4 tiers, 2 tiers in 19 min, Bruno would sign"
  expect name_tag(tab, :sailors_chapel) == "#63339c" and name_tag(tab, :dairy) == "#22509b"
  expect name_tag(tab, :belfry) == "clear"
}

test "a friendly season foretells no signings, in the diary or before paving" {
  tab = open_diary(kind: :friendly)
  expect tab.count(css(".forecast, .at-risk")) == 0 and name_tag(tab, :dairy) == "clear"
  choose_street(tab, "Almond Street (brick)")
  expect tab.is_visible("Pave it for £245") and tab.count(css(".forecast")) == 0
}

test "a street's signings are told before it's paid for, and the diary follows the paving" {
  tab = open_game(kind: :cutthroat)
  saved = tab.stored(:local, "season")
  choose_street(tab, "Almond Street (brick)")
  told = forecast(tab)
  expect told[0].starts_with(
    "Odile would then sign Mabel & Tess at the Rose Garden, with 6 tiers in"
  )
  expect told[0].contains("after paving Petal Street, against")
  expect told[1..] == ["Bruno would still sign {at_the_dairy}"]
  expect tab.attribute("Pave it for £245", "aria-describedby") == "forecast"
  expect tab.stored(:local, "season") == saved and purse(tab) == "£350"

  pave(tab, "Beacon Road (brick)")

  // Almond Street is now too dear, so there's nothing to tell.
  tab.type("Street", "Almond Street (brick)")
  expect tab.is_disabled("Pave it for £245") and forecast(tab) == []
  tab.click("Diary")
  expect forecast(tab)[0].starts_with(
    "Odile would sign Basil & Felix at the Lighthouse, with 5 tiers in 6 minutes after paving Gull Rise,"
  )
}

test "paving to a dead heat wins a wedding back, and the signings are as the diary said" {
  set_time_limit(2m)
  tab = open_diary(seed: 25)
  expect forecast(tab).any(line => {
    line.starts_with("Odile would sign Cleo & Nell at the Wine Press, with 3 tiers in 24 minutes")
  })

  expect forecast(tab).any(line => line.starts_with("Bruno would sign Kit & Olive at the Dairy,"))
  pave(tab, "Sugar Quay (cobbles)")
  tab.click("Diary")
  expect tab.texts(css(".forecast .shop-odile"))[0]
    .starts_with("Odile would sign Hugo & Cosmo at the Belfry, with 3 tiers in")
  expect tab.texts(css(".forecast .shop-bruno")) == [
    "Bruno would sign Kit & Olive at the Dairy, with 3 tiers in 4 minutes and no paving, "
      + "against your 3 tiers in 16 minutes by then.",
  ]

  skip_to_report(tab)
  tab.click("On to week 2")
  expect signed(tab).chunks(3).map(row => row.join(" ")).sorted()
    == ["Hugo & Cosmo Odile signed 3 tiers", "Kit & Olive Bruno signed 3 tiers"]
  for step in [wedding_of("Cleo & Nell"), "Book 3 tiers"] { tab.click(step) }
  expect tab.texts(css(".booked .who b")) == ["Cleo & Nell"]
}

test "the diary keeps up with a booking that's made in another tab" {
  tab = open_diary()
  before = forecast(tab)

  // With the Dairy gone, Bruno takes less than Odile and can't afford his driver.
  other = open_tab("/")
  for step in [wedding_of("Bea & Jude"), "Book 2 tiers"] { other.click(step) }
  expect forecast(tab) != before and forecast(tab)[0].starts_with("Bruno would sign")
  other.click("Cancel the booking")
  expect forecast(tab) == before
}

test "the diary says so when a rival would sign nothing" {
  expect forecast(open_diary(seed: 56)).map(line => line.ends_with(" would sign nothing."))
    == [false, true]
}

test "no signings are foretold for paving in the last week" {
  tab = open_game(moves: List.filled(11, :end_week), kind: :cutthroat)
  choose_street(tab, "Herring Quay (cobbles)")
  expect not tab.is_disabled(css(".sheet .primary")) and tab.count(css(".forecast")) == 0
}
