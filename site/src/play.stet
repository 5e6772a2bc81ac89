// The game that's being played.
import ./rules/game { Game }

pub var game = Game(2)
pub live survey = @game.survey()
