// A winning season of each kind, played through the page's buttons from week 1 to the results.
import test_tabs { BrowserTab, css }
import ./helpers { height_of, open_game, pave, paving }
import ./rules/history { Move }
import ./rules/streets { lay_streets }

with test_tabs

// Each row is a week in town 2, which ends with its deliveries.
const winning_weeks: List<List<Move>> = [
  [paving("Herring Quay"), :book(:fish_hall, 6), paving("Pudding Lane"), :book(:opera, 3)],
  [:buy(:driver), paving("Beacon Road"), :book(:lighthouse, 5), :book(:rose_garden, 4)],
  [paving("Almond Street"), :book(:library, 5), paving("Petal Street"), :book(:rose_garden, 5)],
  [
    paving("Rope Walk"), paving("Barrel Run"), :book(:wine_press, 7), paving("Comet Hill"),
    :book(:castle, 5),
  ],
  [:buy(:springs), :book(:villa_rosa, 6), :book(:tithe_barn, 5)],
  [
    paving("Sugar Quay"), paving("Anchor Row"), paving("Thorn Passage"), :book(:observatory, 7),
    :book(:guildhall, 6),
  ],
  [:book(:fish_hall, 7), paving("Harvest Way"), :book(:tithe_barn, 6)],
  [:buy(:driver), paving("Cliff Path"), :book(:bandstand, 7), :book(:guildhall, 7)],
  [:book(:bandstand, 7), paving("Oar Lane"), :book(:boathouse, 7)],
  [:book(:gatehouse, 7), paving("Bell Street"), :book(:belfry, 7)],
  [:buy(:springs), :book(:wine_press, 7), :book(:dairy, 7)],
  [:book(:castle, 7), :book(:rose_garden, 7)],
]

pub const winning_season: List<Move> = winning_weeks.flat_map(week => week + [Move.end_week])

fn make_on_page(tab: BrowserTab, move: Move) {
  steps: List<Text> = match move {
    :book(venue, tiers) => [
      "Weddings",
      css(".heading", showing: "{venue.label} ·"),
      height_of(tiers),
      "Book {tiers} tiers",
    ]
    :pave(id) => {
      street = lay_streets(2)[id]
      pave(tab, "{street.name} ({street.surface.name})")
      []
    }
    :buy(upgrade) => ["Cart", css(".sheet.{upgrade.name} button")]
    :end_week => ["Deliver!", "Skip ahead", css(".desk footer .primary")]
    :cancel(_) => panic("this season cancels nothing")
    :go_halves(_, _) => panic("this season calls in no favors")
  }

  for step in steps { tab.click(step) }
}

test "a player who wins is told so, and is shown all three rosettes" {
  set_time_limit(5m)
  tab = open_game()
  for move in winning_season { make_on_page(tab, move) }
  expect tab.texts(css(".day")) == ["You’re the toast of the town!"]
  expect tab.texts(css(".summary"))
    == ["You delivered 24 cakes, and the town has 18 paved streets."]
  expect tab.texts(css(".won span"))
    == ["Deliver a seven-tier cake", "Bake for the Countess", "Take more than either rival"]
  expect tab.texts(css(".rosettes small")) == ["Won", "Won", "Won"]
  expect tab.texts(css(".standings p")) == ["You £18,604", "Odile £9,048", "Bruno £8,719"]
}

// Each row is a week of a cutthroat season in town 2: what Bruno and Odile have signed, and the
// moves.
const cutthroat_weeks: List<(Text, Text, List<Move>)> = [
  (
    "",
    "",
    [paving("Herring Quay"), :book(:fish_hall, 6), paving("Pudding Lane"), :book(:opera, 3)],
  ),
  (
    "Dairy 4",
    "Sailors’ Chapel 5",
    [:buy(:driver), paving("Beacon Road"), :book(:lighthouse, 5), :book(:rose_garden, 4)],
  ),
  (
    "Boathouse 4",
    "Library 5",
    [paving("Petal Street"), :book(:rose_garden, 5), paving("Vellum Rise"), :book(:abbey, 5)],
  ),
  (
    "Wine Press 7",
    "Cloister 5",
    [paving("Comet Hill"), :book(:castle, 5), paving("Harvest Way"), :book(:tithe_barn, 5)],
  ),
  (
    "Villa Rosa 6",
    "Library 5",
    [paving("Rope Walk"), :book(:boathouse, 6), :book(:tithe_barn, 5), paving("Eel Street")],
  ),
  (
    "Orangery 4",
    "Observatory 7",
    [:book(:guildhall, 6), :book(:rose_garden, 4), paving("Vine Street")],
  ),
  ("Villa Rosa 6", "Castle 5", [:buy(:springs), :book(:fish_hall, 7), :book(:tithe_barn, 6)]),
  (
    "Belfry 7",
    "Rose Garden 7",
    [
      paving("Sugar Quay"), paving("Anchor Row"), paving("Cliff Path"), :book(:bandstand, 7),
      :book(:guildhall, 7),
    ],
  ),
  ("Boathouse 7", "Bandstand 7", [:buy(:driver), :book(:library, 6), :book(:abbey, 6)]),
  ("Gatehouse 7", "Cloister 5", [:book(:belfry, 7), :book(:customs_house, 7)]),
  ("Wine Press 7", "Sailors’ Chapel 6", [:book(:dairy, 7), :book(:ropeyard, 7)]),
  ("Ropeyard 7", "Hermitage 7", [:book(:castle, 7), :book(:rose_garden, 7)]),
]

// The venue and the height, as in "Dairy 4".
fn signed_by(tab: BrowserTab, rival: Str) -> Text {
  words = tab.texts(css(".signed.shop-{rival} small"))
  [place, height] = words else return words.join("")
  "{place.cut_text(" · ").0} {height.words().list()[1]}"
}

test "a cutthroat season can be won, against just the signings that the diary foretold" {
  set_time_limit(5m)
  tab = open_game(kind: :cutthroat)
  var foretold = List<Text>()
  for week, (brunos, odiles, moves) in cutthroat_weeks {
    expect (signed_by(tab, "bruno"), signed_by(tab, "odile")) == (brunos, odiles)
    expect tab.texts(css(".signed .who b")) == foretold
    for move in moves { make_on_page(tab, move) }
    if week < 11 { tab.click("Diary") }
    foretold = tab.texts(css(".at-risk .who b"))
    make_on_page(tab, :end_week)
  }

  expect tab.texts(css(".day")) == ["You’re the toast of the town!"]
  expect tab.texts(css(".summary"))
    == ["You delivered 24 cakes, and the town has 21 paved streets."]
  expect tab.texts(css(".standings p")) == ["You £14,501", "Bruno £13,727", "Odile £12,782"]
}
