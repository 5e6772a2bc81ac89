// What a screen reader says of the buttons.
import random
import test_tabs { BrowserTab, css, open_tab }
import ../helpers { book_kit_and_dara, first_week, open_game, pave, to_second_week, wedding_of }
import ../rules/history { Move }

with test_tabs

fn names(tab: BrowserTab, selector: Str) -> List<Text> {
  tab.texts(css(selector)).map(shown => tab.name_of(css(selector, text: shown)))
}

test "a wedding announces its venue and fee, and each height its fee and any lock" {
  tab = open_game()
  expect tab.name_of(wedding_of("Olive & Elio"))
    == "Olive & Elio, Fish Hall, wants 6 tiers, £45 for 2 tiers"
  tab.click(wedding_of("Olive & Elio"))
  expect names(tab, ".ladder button") == [
    "1 tier, £15", "2 tiers, £45", "3 tiers, £120, locked", "4 tiers, £200, locked",
    "5 tiers, £320, locked", "6 tiers, £520, locked",
  ]
}

test "a suggested street announces what it would gain" {
  tab = open_game()
  tab.click("Paving")
  suggested = names(tab, ".suggestions button")
  expect suggested[0] == "Pudding Lane, Taller cakes at 6 venues"
  expect suggested[4] == "Herring Quay, Taller cakes at 2 venues"
}

test "what's announced keeps up with a booking and with paving" {
  tab = open_game()
  book_kit_and_dara(tab)
  expect tab.name_of(wedding_of("Kit & Dara")) == "Kit & Dara, Opera, wants 3 tiers, £49 Booked 2"
  expect names(tab, ".ladder button")[2] == "3 tiers, £132, locked"
  pave(tab, "Pudding Lane (cobbles)")
  expect tab.name_of(wedding_of("Kit & Dara"))
    == "Kit & Dara, Opera, wants 3 tiers, £49 Booked 2, could be 3"
  expect names(tab, ".ladder button")[2] == "3 tiers, £132"
}

test "what's announced keeps up with an upgrade, even while the list is open" {
  tab = open_game(moves: to_second_week)
  tab.click(wedding_of("Basil & Felix"))
  expect names(tab, ".ladder button")[3] == "4 tiers, £100, locked"
  other = open_tab("/")
  for step in ["Cart", "Hire for £600"] { other.click(step) }
  expect tab.name_of(wedding_of("Basil & Felix"))
    == "Basil & Felix, Lighthouse, wants 5 tiers, £200 for 4 tiers"
  expect names(tab, ".ladder button")[3] == "4 tiers, £200"
}

test "a wedding that's out of reach announces that, and no fee" {
  tab = open_game(moves: List.filled(11, :end_week))
  expect tab.name_of(wedding_of("The Countess"))
    == "The Countess & Lord Fig, Castle, wants 7 tiers, Out of reach"
}

// Marks such as "·" and "×" aren't words.
fn words_in(text: Str) -> List<Text> {
  parts = text.lower_ascii().replace(",", "").words().list().map(part => Text(part))
  parts.filter(part => part.bytes.any(byte => byte is 'a'..='z' | '0'..='9'))
}

fn figures_in(text: Str) -> List<Text> {
  words_in(text).filter(word => word.bytes.any(byte => byte.is_digit()))
}

// A name may add words, but no figures, and it has to begin as its button does.
fn expect_all_announced(tab: BrowserTab) {
  locked = tab.texts(css("button.locked"))

  // These are taken apart because the map and the table both have a button for each shop.
  for buttons in [".desk button", "button:not(.desk *)"] {
    for shown in tab.texts(css(buttons)).filter(text => words_in(text) != []) {
      name = tab.name_of(css(buttons, text: shown))
      expect words_in(shown).filter(word => not words_in(name).has(word)) == []
      expect words_in(name)[0] == words_in(shown)[0] and figures_in(name) == figures_in(shown)
      expect words_in(name).has("locked") == locked.has(shown)
    }
  }
}

test "every button announces what it shows, on every screen of the last week" {
  set_time_limit(3m)
  tab = open_game(moves: first_week + List.filled(11, Move.end_week))
  for step in [
    wedding_of("The Countess"),
    wedding_of("Basil & Ivo"),
    css(".details .primary"),
    "Cart",
    "Hire for £600",
    "Weddings",
    "Paving",
    css(".suggestions li:first-child button"),
    "Rivals",
    "How to play",
    "To the ovens!",
    "New game",
    "Cancel",
    "Deliver!",
    "Skip ahead",
    "See the results",
  ] {
    tab.click(step)
    expect_all_announced(tab)
  }
}

test "every button announces what it shows, among signed weddings and in the diary" {
  set_time_limit(3m)
  tab = open_game(moves: [:end_week], kind: :cutthroat)
  for step in [
    wedding_of("Ada & Edith"),
    "Diary",
    css(".weddings li:first-child .heading"),
    "Paving",
    css(".suggestions li:first-child button"),
    "Ask Odile to go halves",
  ] {
    tab.click(step)
    expect_all_announced(tab)
  }
}

test "every button announces what it shows, whatever is pressed on the desk" {
  set_time_limit(3m)
  seed = each(1..=3)
  var rng = random.new(seed)
  tab = open_game(seed: seed)
  for _ in 0..20 {
    choices = tab.texts(css(".scroller button:enabled, .desk [role=tab]:nth-child(-n + 3)"))
    tab.click(css(".desk button", text: choices[rng.below(choices.size)]))
    expect_all_announced(tab)
  }
}
