// What the player can know of next week. Nothing here changes the game.
import ./game { Game }
import ./weddings { Wedding, announce, last_week }

pub fn weddings_ahead(game: Game) -> List<Wedding> {
  if game.week == last_week { [] } else { announce(game.seed, game.week + 1) }
}
