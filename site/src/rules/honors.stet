// How a season is judged.
import ./bakeries { Bakery }
import ./carts { most_tiers }
import ./game { Game }

pub table Rosette | label: Str {
  seven_tiers     | "Deliver a seven-tier cake"
  countess        | "Bake for the Countess"
  top_takings     | "Take more than either rival"
}

pub fn has_won(game: Game, rosette: Rosette) -> Bool {
  // The rosette for takings always agrees with the final standings.
  claim if rosette == :top_takings { result == (game.is_over and standings(game)[0].shop == :you) }

  yours = game.delivered.filter(delivery => delivery.shop == :you)
  match rosette {
    :seven_tiers => yours.any(delivery => delivery.tiers == most_tiers)
    :countess => yours.any(delivery => delivery.wedding.is_grand)
    :top_takings => game.is_over and game.you.takings > max(game.bruno.takings, game.odile.takings)
  }
}

// The shops in order of their takings. The player has to pass a rival to be placed above them.
pub fn standings(game: Game) -> List<Bakery> {
  claim result.size == 3 and result[0].takings >= result[1].takings >= result[2].takings
  claim (result[0].shop == :you)
    == (game.you.takings > game.bruno.takings and game.you.takings > game.odile.takings)

  [game.bruno, game.odile, game.you].sorted_by(bakery => -bakery.takings)
}
