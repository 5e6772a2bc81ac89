// A game is saved as its seed and its moves. Playing those again goes through the same rules, so no
// saved text, however it was edited, can give a game that breaks them.
import json { Json }
import ./carts { Tiers, Upgrade }
import ./game { Game }
import ./town { Address }

pub type Move = book(Address, Tiers) | cancel(Address) | pave(Int) | buy(Upgrade) | end_week

pub data History { seed: Int, moves: List<Move> = [] }
pub History is Json

// Returns false if the rules refuse the move.
pub fn make_move(edit game: Game, move: Move) -> Bool {
  if game.is_over { return false }
  match move {
    :book(venue, tiers) => game.book(venue, tiers)
    :cancel(venue) => game.cancel(venue)
    :pave(id) => game.pave(id)
    :buy(upgrade) => game.buy(upgrade)
    :end_week => {
      _ = game.end_week()
      true
    }
  }
}

pub fn History.replay(self) -> Game {
  var game = Game(@seed)
  for move in @moves { _ = make_move(edit game, move) }
  game
}
