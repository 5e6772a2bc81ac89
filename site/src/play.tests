import json
import test_tabs { BrowserTab, css, open_blank_tab, open_tab, role }
import ./helpers {
  book_first_wedding, book_kit_and_dara, choose_street, open_game, open_with, pave, plan_first_week,
  purse, says_moves_were_lost, says_unsaved, skip_week,
}

with test_tabs

// The week and the money, the weddings, and every street's surface.
fn season_in(tab: BrowserTab) -> List<Text> {
  tab.click("Paving")
  streets = tab.texts(css("#street option:not(:first-child)"))
  tab.click("Weddings")
  tab.texts(css(".figures dd, .heading")) + streets
}

test "a first visit's town is kept before any move, for a reload and for a second tab" {
  tab = open_with(if each(false, true) { "crumbs" } else { none })
  shown = season_in(tab)
  expect shown[..3] == ["1 of 12", "£0", "£350"] and shown.size == 3 + 6 + 50
  tab.reload()
  expect season_in(tab) == shown
  expect season_in(open_tab("/")) == shown and season_in(tab) == shown
}

type Start = nothing | damaged | saved
type Sequel = nothing | move | new_game | second_tab | save_erased

test "a reload shows the season that was last shown, however that came about" {
  set_time_limit(5m)
  tab = match each(Start.all) {
    :nothing => open_with(none)
    :damaged => open_with(`{"seed":2,"moves":["bake"]}`)
    :saved => open_game(moves: [:pave(9), :end_week])
  }

  match each(Sequel.all) {
    :nothing => {}
    :move => book_first_wedding(tab)
    :new_game => for step in ["New game", "Start over"] { tab.click(step) }
    :second_tab => _ = open_tab("/")
    :save_erased => tab.store(:local, "season", none)
  }

  shown = season_in(tab)
  tab.reload()
  expect season_in(tab) == shown
}

test "opening the game leaves any save that can be read just as it was" {
  set_time_limit(2m)
  save = each(
    json.encode(History { seed: 2 }),
    json.encode(History { seed: 2, moves: [:pave(9), :pave(99), :end_week] }),
    json.encode(History { seed: 3, moves: List.filled(12, :end_week) }),
    `{ "seed": 2, "from_a_later_version": true }`,
  )
  tab = open_with(save)
  tab.reload()
  _ = open_tab("/")
  expect tab.stored(:local, "season") == save and tab.stored_keys(:local) == ["season"]
}

test "a first visit's town and moves survive a reload" {
  tab = open_tab("/")
  tab.click("Paving")
  tab.click(css(".suggestions li:first-child button"))
  tab.click(css(".sheet .primary"))
  tab.click("Weddings")
  (weddings, left) = (tab.texts(css(".weddings li")), purse(tab))
  tab.reload()
  expect tab.texts(css(".weddings li")) == weddings and purse(tab) == left and left != "£350"
}

test "every kind of move is saved once, in order, and a reload shows the same game" {
  tab = open_game()
  plan_first_week(tab)
  for step in ["Cancel the booking", "Book 6 tiers", "Deliver!", "Skip ahead", "On to week 2"] {
    tab.click(step)
  }

  for step in ["Cart", "Hire for £600", "Weddings"] { tab.click(step) }
  moves: List<Move> = [
    :pave(9), :pave(2), :book(:opera, 3), :book(:fish_hall, 6), :cancel(:fish_hall),
    :book(:fish_hall, 6), :end_week, :buy(:driver),
  ]
  expect tab.stored(:local, "season")
    == json.encode(History { seed: 2, order: :one_at_a_time, moves })

  shown = tab.texts(css(".figures dd, .weddings li"))
  tab.reload()
  expect tab.texts(css(".figures dd, .weddings li")) == shown
}

test "a reload while the carts are out pays for the week just once" {
  tab = open_game()
  plan_first_week(tab)
  tab.click("Deliver!")
  tab.reload()
  expect tab.texts(css(".figures dd")) == ["2 of 12", "£789", "£794"]
}

test "two tabs share one game, and can't spend the same money" {
  (first, second) = (open_game(), open_tab("/"))
  choose_street(second, "Toll Street (cobbles)")
  pave(first, "Pudding Lane (cobbles)")
  expect second.is_disabled("Pave it for £200")
  pave(second, "Herring Quay (cobbles)")
  expect purse(first) == "£5"
}

test "a damaged save gives a new game" {
  tab = open_with("crumbs")
  expect tab.texts(css(".figures dd")) == ["1 of 12", "£0", "£350"]
  expect tab.stored(:local, "season.unread") == "crumbs"
}

fn open_with_storage_full() -> BrowserTab {
  tab = open_blank_tab()
  tab.set_storage_full(true)
  tab.visit("/")
  tab
}

test "a first visit can be played when nothing can be saved, and is warned once it's made a move" {
  tab = open_with_storage_full()
  expect tab.texts(css(".figures dd")) == ["1 of 12", "£0", "£350"]
  expect tab.texts(role(:alert)) == []
  book_first_wedding(tab)
  expect tab.is_visible("1 of 2 cakes booked") and tab.stored(:local, "season") is none
  expect says_unsaved(tab)
}

test "a tab whose first town couldn't be saved takes up a season that another tab saves" {
  first = open_with_storage_full()
  first.set_storage_full(false)
  second = open_tab("/")
  book_first_wedding(second)
  expect season_in(first) == season_in(second) and first.is_visible("1 of 2 cakes booked")
}

test "tabs that are open when the save is erased agree on one new town" {
  (first, second) = (open_with(none), open_tab("/"))
  book_first_wedding(first)
  first.store(:local, "season", none)
  shown = season_in(first)
  expect season_in(second) == shown and season_in(open_tab("/")) == shown
}

test "the game goes on when it can't be saved, and the next save catches up" {
  tab = open_game()
  tab.set_storage_full(true)
  plan_first_week(tab)
  expect purse(tab) == "£5" and tab.is_visible("2 of 2 cakes booked")
  tab.set_storage_full(false)
  tab.click("Cancel the booking")
  tab.reload()
  expect purse(tab) == "£5" and tab.is_visible("1 of 2 cakes booked")
}

test "a week that another tab has already ended isn't skipped again" {
  (first, second) = (open_game(), open_tab("/"))
  second.click("Skip this week")
  for step in ["Skip this week", "Skip it"] { first.click(step) }
  second.click("Skip it")
  second.reload()
  expect second.is_visible("2 of 12")
}

test "a tab with unsaved moves takes up the weeks that another tab saves, and says what it lost" {
  set_time_limit(2m)
  first = open_game()
  first.set_storage_full(true)
  book_kit_and_dara(first)
  first.set_storage_full(false)
  second = open_tab("/")
  for _ in 0..3 { skip_week(second) }
  expect first.texts(css(".figures dd")) == ["4 of 12", "£0", "£350"]
  expect first.is_visible("0 of 2 cakes booked")
  expect says_moves_were_lost(first) and not says_moves_were_lost(second)

  pave(first, "Pudding Lane (cobbles)")
  shown = season_in(first)
  expect shown[0] == "4 of 12" and shown.has("Pudding Lane (paved)")
  expect season_in(second) == shown and not says_moves_were_lost(first)
  first.reload()
  expect season_in(first) == shown
}
