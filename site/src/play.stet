// The game that's being played.
import ./rules/carts { Tiers, Upgrade }
import ./rules/game { Game }
import ./rules/town { Address }

pub var game = Game(2)
pub live survey = @game.survey()

pub fn book(venue: Address, tiers: Tiers) { _ = @game.book(venue, tiers) }

pub fn cancel(venue: Address) { _ = @game.cancel(venue) }

pub fn pave(id: Int) -> Bool { @game.pave(id) }

pub fn buy(upgrade: Upgrade) { _ = @game.buy(upgrade) }
