// Two tabs on storage that fills up and is freed, compared with a plain model of saving.
import json
import random
import test_tabs { BrowserTab, css, open_blank_tab, open_tab }
import ./helpers {
  book_first_wedding, book_kit_and_dara, open_game, pave, says_moves_were_lost, says_unsaved,
  skip_week,
}
import ./rules/carts { Tiers }
import ./rules/history { History, Move }
import ./views/words { pounds }

with test_tabs

// A tab, and the season that it should be showing.
data Seat { tab: BrowserTab, season: History, has_lost_moves: Bool = false }

fn stored_in(tab: BrowserTab) -> History {
  json.decode<History>(tab.stored(:local, "season") else panic("nothing is saved"))
}

// Cancels the week's booking, or else books the wedding at this place in the list.
fn change_booking(seat: Seat, place: Int) -> Move {
  game = seat.season.replay()
  at = game.weddings.find_where(wedding => wedding.booking is not none) else place
  wedding = game.weddings[at]
  item = ".weddings > li:nth-child({at + 1})"
  if seat.tab.count(css("{item}.open")) == 0 { seat.tab.click(css("{item} .heading")) }
  if wedding.booking is not none {
    seat.tab.click("Cancel the booking")
    return :cancel(wedding.venue)
  }

  seat.tab.click(css(".details .primary"))
  :book(wedding.venue, Tiers.of(game.survey().offer(:you, wedding)) else panic("it's in reach"))
}

fn end_week(seat: Seat) -> Move {
  if seat.season.replay().cakes_booked() == 0 {
    skip_week(seat.tab)
  } else {
    for step in ["Deliver!", "Skip ahead", css(".desk footer .primary")] { seat.tab.click(step) }
  }

  :end_week
}

fn expect_shown(seat: Seat, saved: History) {
  game = seat.season.replay()
  expect seat.tab.texts(css(".figures dd"))
    == ["{game.week} of 12", pounds(game.you.takings), pounds(game.you.purse)]
  expect seat.tab.texts(css(".booked .who b"))
    == game.weddings.filter(wedding => wedding.booking is not none).map(wedding => wedding.couple)
  expect says_unsaved(seat.tab) == (seat.season != saved)
  expect says_moves_were_lost(seat.tab) == seat.has_lost_moves
}

test "whatever two tabs do, no saved move is lost, and each says what it hasn't saved" {
  set_time_limit(10m)
  var rng = random.new(each(1..=3)), is_full = false, steps = 0, losses = 0
  tab = open_game()
  var saved = stored_in(tab)
  var seats = [tab, open_tab("/")].map(opened => Seat { tab: opened, season: saved })

  // Each session goes on until a tab has had to give up its moves.
  while steps < 24 or losses == 0 {
    steps += 1
    if rng.below(3) == 0 { is_full = not is_full }
    tab.set_storage_full(is_full)
    (at, step) = (rng.below(2), rng.below(10))
    seat = copy seats[at]
    if step == 0 {
      seat.tab.reload()
      seats[at] = Seat { tab: seat.tab, season: saved }
    } else {
      // The tabs book different weddings, so their seasons can be told apart.
      move = if step == 1 { end_week(seat) } else { change_booking(seat, 3 * at + rng.below(3)) }
      seats[at].season.moves.push(move)
      seats[at].has_lost_moves = false
      if not is_full {
        edit other = seats[1 - at]
        if other.season != saved { (other.has_lost_moves, losses) = (true, losses + 1) }
        other.season = History { ..seat.season, moves: seat.season.moves + [move] }
        expect stored_in(tab).moves.starts_with(saved.moves)
        saved = other.season
      }
    }

    expect stored_in(tab) == saved
    for shown in seats { expect_shown(shown, saved) }
  }
}

test "a tab that missed another's saves doesn't write over them" {
  set_time_limit(2m)
  tab = open_game()
  tab.set_storage_full(each(false, true))
  book_kit_and_dara(tab)
  tab.set_storage_full(false)
  later = History { ..stored_in(tab), moves: stored_in(tab).moves + [:end_week] }
  tab.store(:local, "season", json.encode(later), is_heard: false)
  pave(tab, "Pudding Lane (cobbles)")
  expect stored_in(tab) == later
  tab.click("Weddings")
  expect_shown(Seat { tab, season: later, has_lost_moves: true }, later)
}

type NoMove = first_visit | save_erased | save_damaged | new_game

test "unsaved moves outlast whatever saves no move, and the next save catches up" {
  set_time_limit(5m)
  event = each(NoMove.all)
  first = open_blank_tab()
  if event != :first_visit {
    first.store(:local, "season", `{"seed":2,"moves":["end_week"]}`)
  }

  first.set_storage_full(true)
  first.visit("/")
  book_first_wedding(first)
  booked = first.texts(css(".booked .heading"))
  first.set_storage_full(false)
  second = open_tab("/")
  match event {
    :first_visit => {}
    :save_erased => first.store(:local, "season", none)
    :save_damaged => first.store(:local, "season", "crumbs")
    :new_game => for step in ["New game", "Start over"] { second.click(step) }
  }

  expect first.texts(css(".booked .heading")) == booked and booked.size == 1
  expect says_unsaved(first) and not says_moves_were_lost(first)
  first.click("Deliver!")
  expect not says_unsaved(first) and stored_in(first).moves is [.., :book(_, _), :end_week]
  expect_shown(Seat { tab: second, season: stored_in(first) }, stored_in(first))
}
