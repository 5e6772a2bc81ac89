// What the player can know of next week. Nothing here changes the game.
import ./game { Game, can_pave, is_paved_as_billed }
import ./signings { Signing }
import ./town { Shop }
import ./weddings { Wedding, announce, last_week }

pub fn weddings_ahead(game: Game) -> List<Wedding> {
  if game.week == last_week { [] } else { announce(game.seed, game.week + 1) }
}

// What the rivals would sign if the week ended now. It ends the week in a copy of the game, so the
// diary has no rules of its own to get wrong.
pub fn signings_ahead(game: Game) -> List<Signing> {
  claim Game.end_week.calls.size == Int(game.kind == :cutthroat and game.week < 12)
  claim before Game.end_week(ended) { identical(ended, game) }
  claim every Game.end_week(_) returned report { result == report.signings }
  claim Game.end_week.calls.size > 0 or result == []

  if not game.has_signings_ahead() { return [] }
  var rehearsal = copy game
  rehearsal.end_week().signings
}

// The same, once the player had paved this street, going halves with any partner. It's none if
// they couldn't.
pub fn signings_after_paving(game: Game, id: Int, partner: Shop? = none) -> List<Signing>? {
  claim (result is not none) == can_pave(game, id, partner)
  claim signings_ahead.calls.size == Int(result is not none)
  claim before signings_ahead(paved) { is_paved_as_billed(paved, game, id, partner) }
  claim every signings_ahead(_) returned signings { result == signings }

  var rehearsal = copy game
  if not rehearsal.pave(id, partner: partner) { return none }
  signings_ahead(rehearsal)
}
