// Random sessions in which storage fills up and is freed, compared with a plain model of saving.
import json
import random
import test_tabs { BrowserTab, css }
import ./helpers { open_game, says_unsaved, skip_week }
import ./rules/carts { Tiers }
import ./rules/history { History, Move }
import ./views/words { pounds }

with test_tabs

// A tab, and the season that it should be showing.
data Seat { tab: BrowserTab, season: History }

fn stored_in(tab: BrowserTab) -> History {
  json.decode<History>(tab.stored(:local, "season") else panic("nothing is saved"))
}

// Cancels the week's booking, or else books the wedding at this place in the list.
fn change_booking(seat: Seat, place: Int) -> Move {
  game = seat.season.replay()
  at = game.weddings.find_where(wedding => wedding.booking is not none) else place
  wedding = game.weddings[at]
  item = ".weddings > li:nth-child({at + 1})"
  if seat.tab.count(css("{item}.open")) == 0 { seat.tab.click(css("{item} .heading")) }
  if wedding.booking is not none {
    seat.tab.click("Cancel the booking")
    return :cancel(wedding.venue)
  }

  seat.tab.click(css(".details .primary"))
  :book(wedding.venue, Tiers.of(game.survey().offer(:you, wedding)) else panic("it's in reach"))
}

fn end_week(seat: Seat) -> Move {
  if seat.season.replay().cakes_booked() == 0 {
    skip_week(seat.tab)
  } else {
    for step in ["Deliver!", "Skip ahead", css(".desk footer .primary")] { seat.tab.click(step) }
  }

  :end_week
}

fn expect_shown(seat: Seat, saved: History) {
  game = seat.season.replay()
  expect seat.tab.texts(css(".figures dd"))
    == ["{game.week} of 12", pounds(game.you.takings), pounds(game.you.purse)]
  expect seat.tab.texts(css(".booked .who b"))
    == game.weddings.filter(wedding => wedding.booking is not none).map(wedding => wedding.couple)
  expect says_unsaved(seat.tab) == (seat.season != saved)
}

test "whatever happens, the page warns just while what it shows isn't saved" {
  set_time_limit(10m)
  var rng = random.new(each(1..=3)), is_full = false
  tab = open_game()
  var saved = stored_in(tab)
  var seat = Seat { tab, season: saved }
  for _ in 0..20 {
    if rng.below(3) == 0 { is_full = not is_full }
    tab.set_storage_full(is_full)
    step = rng.below(10)
    if step == 0 {
      tab.reload()
      seat.season = saved
    } else {
      move = if step == 1 { end_week(seat) } else { change_booking(seat, rng.below(6)) }
      seat.season.moves.push(move)
      if not is_full { saved = seat.season }
    }

    expect stored_in(tab) == saved
    expect_shown(seat, saved)
  }
}
