// A game is saved as its seed, its kind, its order and its moves. Playing those again goes through
// the same rules, so no saved text, however it was edited, can give a game that breaks them.
import json { Json }
import ./bakeries { can_afford }
import ./carts { Tiers, Upgrade }
import ./game {
  Game, Kind, Order, Report, are_the_weeks_cakes, can_book, can_cancel, can_pave, is_a_week_later,
  is_all_as_reported, is_booked_as_quoted, is_canceled, is_paved_as_billed, is_upgraded,
  takes_nothing_away,
}
import ./town { Address, Shop }

pub type Move =
  | book(Address, Tiers)
  | cancel(Address)
  | pave(Int)
  | buy(Upgrade)
  | end_week
  | go_halves(Int, Shop)

// The defaults are for reading saves from before there was more than one kind or order. Other
// modules can only begin a History with `new_season`, so none gets the old order by accident.
pub type History {
  pub readonly seed: Int,
  pub readonly kind: Kind = :friendly,
  pub readonly order: Order = :ranked_once,
  pub readonly moves: List<Move> = [],
}

pub History is Json

// This stands in where a History is needed and there is none. No town is given this seed.
pub const no_season = History { seed: -1 }

pub fn new_season(seed: Int, kind: Kind) -> History {
  claim result.seed == seed and result.kind == kind and result.moves == []
  claim result.order == :one_at_a_time

  History { seed, kind, order: :one_at_a_time }
}

pub fn History.add(edit self, move: Move) { @moves.push(move) }

// Returns false if the rules refuse the move.
pub fn make_move(edit game: Game, move: Move) -> Bool {
  claim result == is_allowed(old game, move)
  claim if result { follows_from(game, old game, move) } else { identical(game, old game) }
  claim takes_nothing_away(game, old game)
  claim terminates

  // Going halves uses up a favor, and none ever comes back, so a rival does it once at most.
  claim if result and move is :go_halves(_, rival) { (old game).debtors.has(rival) }
  claim every shop: Shop {
    is_used = result and move is :go_halves(_, partner) and partner == shop
    game.debtors.has(shop) == ((old game).debtors.has(shop) and not is_used)
  }

  if game.is_over { return false }
  match move {
    :book(venue, tiers) => game.book(venue, tiers)
    :cancel(venue) => game.cancel(venue)
    :pave(id) => game.pave(id)
    :go_halves(id, rival) => game.pave(id, partner: rival)
    :buy(upgrade) => game.buy(upgrade)
    :end_week => {
      _ = game.end_week()
      true
    }
  }
}

pub spec fn is_allowed(game: Game, move: Move) -> Bool {
  not game.is_over and match move {
    :book(venue, tiers) => can_book(game, venue, tiers)
    :cancel(venue) => can_cancel(game, venue)
    :pave(id) => can_pave(game, id, none)
    :go_halves(id, rival) => can_pave(game, id, rival)
    :buy(upgrade) => can_afford(game.you, upgrade)
    :end_week => true
  }
}

pub spec fn follows_from(after: Game, before: Game, move: Move) -> Bool {
  match move {
    :book(venue, tiers) => is_booked_as_quoted(after, before, venue, tiers)
    :cancel(venue) => is_canceled(after, before, venue)
    :pave(id) => is_paved_as_billed(after, before, id, none)
    :go_halves(id, rival) => is_paved_as_billed(after, before, id, rival)
    :buy(upgrade) => is_upgraded(after, before, upgrade)
    :end_week => is_a_week_later(after, before) and any report: Report {
      are_the_weeks_cakes(report.deliveries, before) and is_all_as_reported(after, before, report)
    }
  }
}

pub fn History.replay(self) -> Game {
  claim result.order == @order

  var game = Game(@seed, kind: @kind, order: @order)
  for move in @moves { _ = make_move(edit game, move) }
  game
}
