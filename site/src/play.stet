// The game that's being played, and the only ways to change it: a move, or starting over.
import ./rules/diary { signings_ahead, weddings_ahead }
import ./rules/game { Game, Kind }
import ./rules/history { History, Move, make_move, new_season }
import ./saturday { Saturday }
import ./saving { new_town, saved_season }

live save = saved_season(on.switch: resume(value))

// The game after all the season's moves. It's kept in step, so that a move needs no replay.
var latest = @save.playing.replay()

// A week is settled the moment that it ends, but the page shows it until its Saturday is over.
pub live game = saturday.shown?.town else @latest
pub live survey = @game.survey()
pub live next_weddings = weddings_ahead(@game)
pub live next_signings = signings_ahead(@game)

pub live has_unsaved_moves = @save.has_unsaved_moves
pub live has_lost_moves = @save.has_lost_moves

// On Saturday the diary is still that of the week that ended, and the rivals sign just what it
// said.
tested claim if saturday.shown is some(day) { day.report.signings == @next_signings }

fn resume(season: History) {
  @latest = season.replay()
  saturday.leave()
}

// "New game" always lays a new town, for the kind of season that the player has chosen.
pub fn start_new_game(kind: Kind) { @save.switch_to(new_town(kind)) }

pub type Rematch = same_town | new_town

// A rematch follows the results, and is the same kind of season as the one that has ended.
pub fn start_rematch(rematch: Rematch) {
  (seed, kind) = (@save.playing.seed, @save.playing.kind)
  match rematch {
    :same_town => @save.switch_to(new_season(seed, kind))
    :new_town => @save.switch_to(new_town(kind))
  }
}

pub fn make(move: Move) -> ignorable Bool {
  // A move is recorded once if the rules accept it, and otherwise not at all.
  claim make_move.calls.size == 1 and record.calls.size == Int(result)
  claim every make_move(_, made) returned is_accepted { made == move and is_accepted == result }
  claim before record(recorded) { recorded == move }

  if not make_move(edit @latest, move) { return false }
  record(move)
  true
}

fn record(move: Move) { @save.add(move) }

// This is `make(:end_week)`, but it keeps the report to show.
pub fn end_week() {
  claim Game.end_week.calls.size == Int(not old @latest.is_over)
  claim record.calls.size == Game.end_week.calls.size
  claim before record(recorded) { recorded == :end_week }

  if @latest.is_over { return }
  town = copy @latest
  saturday.begin(Saturday { town, report: @latest.end_week() })
  record(:end_week)
}
