import test_tabs { BrowserTab, css, open_tab }
import ../drawing/geometry { balloon_position }
import ../helpers {
  click_map, color, heart, height_of, middle_of, open_game, purse, skip_to_report, wedding_of,
}
import ../rules/game { Kind }
import ../rules/history { Move }

with test_tabs

fn open_diary(moves: List<Move> = [], seed: Int = 2, kind: Kind = :cutthroat) -> BrowserTab {
  tab = open_game(moves: moves, seed: seed, kind: kind)
  tab.click("Diary")
  tab
}

test "the diary lists next week's six, with the tallest cake today, in both kinds of season" {
  tab = open_diary(kind: each(Kind.all))
  expect tab.texts(css(".diary .who > *, .diary .best > *")).chunks(4).map(row => row.join(" | "))
    == [
      "Basil & Felix | Lighthouse · wants 5 | 3 tiers | in 13 min",
      "Bea & Kit | Belfry · wants 4 | 2 tiers | in 12 min",
      "Mabel & Tess | Rose Garden · wants 6 | 2 tiers | in 17 min",
      "Ada & Edith | Sailors’ Chapel · wants 5 | 4 tiers | in 8 min",
      "Rafa & Ivo | Cloister · wants 4 | 2 tiers | in 20 min",
      "Lena & Otto | Dairy · wants 4 | 2 tiers | in 19 min",
    ]
  expect tab.name_of(wedding_of("Bea & Kit"))
    == "Bea & Kit, Belfry, wants 4 tiers, 2 tiers in 12 min"
}

test "a wedding in the diary shows its route or what's in the way, and can't be booked" {
  tab = open_diary()
  saved = tab.stored(:local, "season")
  tab.click(wedding_of("Basil & Felix"))
  expect tab.is_visible("13 min by Sugar Quay → Anchor Row → Beacon Road")
  expect color(tab, "#marks", middle_of("Anchor Row")) == "#f4b942"
  expect tab.texts(css(".details button")) == ["1", "2", "3", "4", "5"]
  expect tab.name_of(css(".ladder button", text: "4")) == "4 tiers, locked"
  tab.click(height_of(4))
  expect tab.texts(css(".obstacles button")) == ["Beacon Road"]
  expect tab.stored(:local, "season") == saved and purse(tab) == "£350"

  // Paving leads back to the diary.
  for step in ["Beacon Road", css(".sheet .primary")] { tab.click(step) }
  expect tab.texts(css(".diary .open .best > *")) == ["4 tiers", "in 11 min"]
}

test "the map shows one week's hearts at a time, and a venue in both opens the one on show" {
  tab = open_game()
  expect heart(tab, :opera) == "#e8364f" and heart(tab, :belfry) == "clear"
  click_map(tab, balloon_position(:dairy))
  expect tab.texts(css(".open .who b")) == ["Bea & Jude"] and tab.count(css(".map-notice p")) == 0

  tab.click("Diary")
  expect tab.is_visible("The map shows next week’s weddings") and tab.count(css(".open")) == 0
  expect heart(tab, :opera) == "clear" and heart(tab, :belfry) == "#fffaf0"
  click_map(tab, balloon_position(:dairy))
  expect tab.texts(css(".diary .open .who b")) == ["Lena & Otto"]

  tab.click("Weddings")
  expect heart(tab, :opera) == "#e8364f" and tab.count(css(".open, .map-notice p")) == 0
}

test "week 11's diary has the Countess, and week 12 has no diary" {
  set_time_limit(2m)
  tab = open_diary(moves: List.filled(10, :end_week))
  tab.click(wedding_of("The Countess"))
  expect tab.texts(css(".open .best")) == ["Out of reach"] and tab.texts(css(".ladder b")) == ["7"]
  expect tab.has_text(css(".obstacles"), "Your cart needs springs or a steadier driver.")

  mover = if each(true, false) { tab } else { open_tab("/") }
  skip_to_report(mover)
  expect mover.count(css(".map-notice p")) == 0
  mover.click("On to week 12")
  expect tab.texts(css("[role=tab]")) == ["Weddings", "Paving", "Cart", "Rivals"]
  expect tab.count(css(".diary, .open, .map-notice p")) == 0 and heart(tab, :castle) == "#e8364f"
}
