// How a season is judged.
import ./bakeries { Bakery }
import ./carts { most_tiers }
import ./game { Game }

pub table Rosette | label: Str {
  seven_tiers     | "Deliver a seven-tier cake"
  countess        | "Bake for the Countess"
  top_takings     | "Take more than either rival"
}

pub fn has_won(game: Game, rosette: Rosette) -> Bool {
  yours = game.delivered.filter(delivery => delivery.shop == :you)
  match rosette {
    :seven_tiers => yours.any(delivery => delivery.tiers == most_tiers)
    :countess => yours.any(delivery => delivery.wedding.is_grand)
    :top_takings => game.is_over and game.you.takings > max(game.bruno.takings, game.odile.takings)
  }
}

// The shops in order of their takings. The player has to pass a rival to be placed above them.
pub fn standings(game: Game) -> List<Bakery> {
  [game.bruno, game.odile, game.you].sorted_by(bakery => -bakery.takings)
}
