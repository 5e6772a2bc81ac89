// Saving and reloading, in one tab and in two, and on storage that fills up and is freed.
import json
import random
import test_tabs { BrowserTab, css, open_blank_tab, open_tab, role }
import ./helpers {
  book_first_wedding, book_kit_and_dara, choose_street, open_game, open_with, pave, plan_first_week,
  purse, says_moves_were_lost, says_unsaved, season_after, skip_week,
}
import ./rules/carts { Tiers }
import ./rules/history { History, Move }
import ./views/words { pounds }

with test_tabs

// The week and the money, the weddings, and every street's surface.
fn season_in(tab: BrowserTab) -> List<Text> {
  tab.click("Paving")
  streets = tab.texts(css("#street option:not(:first-child)"))
  tab.click("Weddings")
  tab.texts(css(".figures dd, .heading")) + streets
}

test "a first visit's town is kept before any move, for a reload and for a second tab" {
  tab = open_with(if each(false, true) { "crumbs" } else { none })
  shown = season_in(tab)
  expect shown[..3] == ["1 of 12", "£0", "£350"] and shown.size == 3 + 6 + 50
  tab.reload()
  expect season_in(tab) == shown
  expect season_in(open_tab("/")) == shown and season_in(tab) == shown
}

type Start = nothing | damaged | saved
type Sequel = nothing | move | new_game | second_tab | save_erased

test "a reload shows the season that was last shown, however that came about" {
  set_time_limit(5m)
  tab = match each(Start.all) {
    :nothing => open_with(none)
    :damaged => open_with(`{"seed":2,"moves":["bake"]}`)
    :saved => open_game(moves: [:pave(9), :end_week])
  }

  match each(Sequel.all) {
    :nothing => {}
    :move => book_first_wedding(tab)
    :new_game => for step in ["New game", "Start over"] { tab.click(step) }
    :second_tab => _ = open_tab("/")
    :save_erased => tab.store(:local, "season", none)
  }

  shown = season_in(tab)
  tab.reload()
  expect season_in(tab) == shown
}

fn old_order_save(seed: Int, moves: List<Move>) -> Text {
  json.encode(season_after(moves, seed: seed)).replace("one_at_a_time", "ranked_once")
}

test "opening the game leaves any save that can be read just as it was" {
  set_time_limit(2m)
  save = each(
    old_order_save(2, []),
    old_order_save(2, [:pave(9), :pave(99), :end_week]),
    old_order_save(3, List.filled(12, :end_week)),
    `{ "seed": 2, "from_a_later_version": true }`,
  )
  tab = open_with(save)
  tab.reload()
  _ = open_tab("/")
  expect tab.stored(:local, "season") == save and tab.stored_keys(:local) == ["season"]
}

test "a first visit's town and moves survive a reload" {
  tab = open_tab("/")
  tab.click("Paving")
  tab.click(css(".suggestions li:first-child button"))
  tab.click(css(".sheet .primary"))
  tab.click("Weddings")
  (weddings, left) = (tab.texts(css(".weddings li")), purse(tab))
  tab.reload()
  expect tab.texts(css(".weddings li")) == weddings and purse(tab) == left and left != "£350"
}

test "every kind of move is saved once, in order, and a reload shows the same game" {
  tab = open_game()
  plan_first_week(tab)
  for step in ["Cancel the booking", "Book 6 tiers", "Deliver!", "Skip ahead", "On to week 2"] {
    tab.click(step)
  }

  for step in ["Cart", "Hire for £600", "Weddings"] { tab.click(step) }
  expect tab.stored(:local, "season")
    == `{"seed":2,"kind":"friendly","order":"one_at_a_time","moves":[`
      + `{"pave":9},{"pave":2},{"book":["opera",3]},{"book":["fish_hall",6]},`
      + `{"cancel":"fish_hall"},{"book":["fish_hall",6]},"end_week",{"buy":"driver"}]}`

  shown = tab.texts(css(".figures dd, .weddings li"))
  tab.reload()
  expect tab.texts(css(".figures dd, .weddings li")) == shown
}

test "a reload while the carts are out pays for the week just once" {
  tab = open_game()
  plan_first_week(tab)
  tab.click("Deliver!")
  tab.reload()
  expect tab.texts(css(".figures dd")) == ["2 of 12", "£789", "£794"]
}

test "two tabs share one game, and can't spend the same money" {
  (first, second) = (open_game(), open_tab("/"))
  choose_street(second, "Toll Street (cobbles)")
  pave(first, "Pudding Lane (cobbles)")
  expect second.is_disabled("Pave it for £200")
  pave(second, "Herring Quay (cobbles)")
  expect purse(first) == "£5"
}

test "a damaged save gives a new game" {
  tab = open_with("crumbs")
  expect tab.texts(css(".figures dd")) == ["1 of 12", "£0", "£350"]
  expect tab.stored(:local, "season.unread") == "crumbs"
}

fn open_with_storage_full() -> BrowserTab {
  tab = open_blank_tab()
  tab.set_storage_full(true)
  tab.visit("/")
  tab
}

test "a first visit can be played when nothing can be saved, and is warned once it's made a move" {
  tab = open_with_storage_full()
  expect tab.texts(css(".figures dd")) == ["1 of 12", "£0", "£350"]
  expect tab.texts(role(:alert)) == []
  book_first_wedding(tab)
  expect tab.is_visible("1 of 2 cakes booked") and tab.stored(:local, "season") is none
  expect says_unsaved(tab)
}

test "a tab whose first town couldn't be saved takes up a season that another tab saves" {
  first = open_with_storage_full()
  first.set_storage_full(false)
  second = open_tab("/")
  book_first_wedding(second)
  expect season_in(first) == season_in(second) and first.is_visible("1 of 2 cakes booked")
}

test "tabs that are open when the save is erased agree on one new town" {
  (first, second) = (open_with(none), open_tab("/"))
  book_first_wedding(first)
  first.store(:local, "season", none)
  shown = season_in(first)
  expect season_in(second) == shown and season_in(open_tab("/")) == shown
}

test "the game goes on when it can't be saved, and the next save catches up" {
  tab = open_game()
  tab.set_storage_full(true)
  plan_first_week(tab)
  expect purse(tab) == "£5" and tab.is_visible("2 of 2 cakes booked")
  tab.set_storage_full(false)
  tab.click("Cancel the booking")
  tab.reload()
  expect purse(tab) == "£5" and tab.is_visible("1 of 2 cakes booked")
}

test "a week that another tab has already ended isn't skipped again" {
  (first, second) = (open_game(), open_tab("/"))
  second.click("Skip this week")
  for step in ["Skip this week", "Skip it"] { first.click(step) }
  second.click("Skip it")
  second.reload()
  expect second.is_visible("2 of 12")
}

test "a tab with unsaved moves takes up the weeks that another tab saves, and says what it lost" {
  set_time_limit(2m)
  first = open_game()
  first.set_storage_full(true)
  book_kit_and_dara(first)
  first.set_storage_full(false)
  second = open_tab("/")
  for _ in 0..3 { skip_week(second) }
  expect first.texts(css(".figures dd")) == ["4 of 12", "£0", "£350"]
  expect first.is_visible("0 of 2 cakes booked")
  expect says_moves_were_lost(first) and not says_moves_were_lost(second)

  pave(first, "Pudding Lane (cobbles)")
  shown = season_in(first)
  expect shown[0] == "4 of 12" and shown.has("Pudding Lane (paved)")
  expect season_in(second) == shown and not says_moves_were_lost(first)
  first.reload()
  expect season_in(first) == shown
}

// This is a plain model of saving: a tab, and the season that it should be showing.
data Seat { tab: BrowserTab, season: History, has_lost_moves: Bool = false }

fn stored_in(tab: BrowserTab) -> History {
  json.decode<History>(tab.stored(:local, "season") else panic("nothing is saved"))
}

// Cancels the week's booking, or else books the wedding at this place in the list.
fn change_booking(seat: Seat, place: Int) -> Move {
  game = seat.season.replay()
  at = game.weddings.find_where(wedding => wedding.booking is not none) else place
  wedding = game.weddings[at]
  item = ".weddings > li:nth-child({at + 1})"
  if seat.tab.count(css("{item}.open")) == 0 { seat.tab.click(css("{item} .heading")) }
  if wedding.booking is not none {
    seat.tab.click("Cancel the booking")
    return :cancel(wedding.venue)
  }

  seat.tab.click(css(".details .primary"))
  :book(wedding.venue, Tiers.of(game.survey().offer(:you, wedding)) else panic("it's in reach"))
}

fn end_week(seat: Seat) -> Move {
  if seat.season.replay().cakes_booked() == 0 {
    skip_week(seat.tab)
  } else {
    for step in ["Deliver!", "Skip ahead", css(".desk footer .primary")] { seat.tab.click(step) }
  }

  :end_week
}

fn expect_shown(seat: Seat, saved: History) {
  game = seat.season.replay()
  expect seat.tab.texts(css(".figures dd"))
    == ["{game.week} of 12", pounds(game.you.takings), pounds(game.you.purse)]
  expect seat.tab.texts(css(".booked .who b"))
    == game.weddings.filter(wedding => wedding.booking is not none).map(wedding => wedding.couple)
  expect says_unsaved(seat.tab) == (seat.season != saved)
  expect says_moves_were_lost(seat.tab) == seat.has_lost_moves
}

test "whatever two tabs do, no saved move is lost, and each says what it hasn't saved" {
  set_time_limit(10m)
  var rng = random.new(each(1..=3)), is_full = false, steps = 0, losses = 0
  tab = open_game()
  var saved = stored_in(tab)
  var seats = [tab, open_tab("/")].map(opened => Seat { tab: opened, season: saved })

  // Each session goes on until a tab has had to give up its moves.
  while steps < 24 or losses == 0 {
    steps += 1
    if rng.below(3) == 0 { is_full = not is_full }
    tab.set_storage_full(is_full)
    (at, step) = (rng.below(2), rng.below(10))
    seat = copy seats[at]
    if step == 0 {
      seat.tab.reload()
      seats[at] = Seat { tab: seat.tab, season: saved }
    } else {
      // The tabs book different weddings, so their seasons can be told apart.
      move = if step == 1 { end_week(seat) } else { change_booking(seat, 3 * at + rng.below(3)) }
      seats[at].season.add(move)
      seats[at].has_lost_moves = false
      if not is_full {
        edit other = seats[1 - at]
        if other.season != saved { (other.has_lost_moves, losses) = (true, losses + 1) }
        other.season = seat.season
        other.season.add(move)
        expect stored_in(tab).moves.starts_with(saved.moves)
        saved = other.season
      }
    }

    expect stored_in(tab) == saved
    for shown in seats { expect_shown(shown, saved) }
  }
}

test "a tab that missed another's saves doesn't write over them" {
  set_time_limit(2m)
  tab = open_game()
  tab.set_storage_full(each(false, true))
  book_kit_and_dara(tab)
  tab.set_storage_full(false)
  var later = stored_in(tab)
  later.add(:end_week)
  tab.store(:local, "season", json.encode(later), is_heard: false)
  pave(tab, "Pudding Lane (cobbles)")
  expect stored_in(tab) == later
  tab.click("Weddings")
  expect_shown(Seat { tab, season: later, has_lost_moves: true }, later)
}

type NoMove = first_visit | save_erased | save_damaged | new_game

test "unsaved moves outlast whatever saves no move, and the next save catches up" {
  set_time_limit(5m)
  event = each(NoMove.all)
  first = open_blank_tab()
  if event != :first_visit {
    first.store(:local, "season", `{"seed":2,"moves":["end_week"]}`)
  }

  first.set_storage_full(true)
  first.visit("/")
  book_first_wedding(first)
  booked = first.texts(css(".booked .heading"))
  first.set_storage_full(false)
  second = open_tab("/")
  match event {
    :first_visit => {}
    :save_erased => first.store(:local, "season", none)
    :save_damaged => first.store(:local, "season", "crumbs")
    :new_game => for step in ["New game", "Start over"] { second.click(step) }
  }

  expect first.texts(css(".booked .heading")) == booked and booked.size == 1
  expect says_unsaved(first) and not says_moves_were_lost(first)
  first.click("Deliver!")
  expect not says_unsaved(first) and stored_in(first).moves is [.., :book(_, _), :end_week]
  expect_shown(Seat { tab: second, season: stored_in(first) }, stored_in(first))
}
