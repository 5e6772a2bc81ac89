// The game that's being played, which is saved as soon as it's shown and after every move.
import json
import storage
import ./rules/diary { signings_ahead, weddings_ahead }
import ./rules/game { Game, Kind }
import ./rules/history { History, Move, make_move, new_season, no_season }
import ./saturday { Saturday }

const save_key = "season"

// A slot whose save has failed stops following the other tabs, so this one only writes. Its default
// is no town's, since a slot won't save its own default over damaged text.
live slot = storage.slot(save_key, no_season, shows_notice: false)
live other_tabs = storage.watch(save_key, on.outside_change: follow_other_tab())

var first_town = new_town(:friendly)

// The season that was saved when this tab last looked.
var saved = read_save()

var history = @saved else @first_town
var latest = @history.replay()

// Whether this tab has dropped its unsaved moves for another's season, and has made none since.
pub var has_lost_moves = false

// A week is settled the moment that it ends, but the page shows it until its Saturday is over.
pub live game = saturday.shown?.town else @latest
pub live survey = @game.survey()
pub live next_weddings = weddings_ahead(@game)
pub live next_signings = signings_ahead(@game)

// A first town that nobody has touched is no loss, even if it couldn't be saved.
pub live has_unsaved_moves = @history != (@saved else @first_town)

// The season that's being played is always one that the browser was asked to save.
tested claim @saved == @history or @slot.found == @history

// On Saturday the diary is still that of the week that ended, and the rivals sign just what it
// said.
tested claim if saturday.shown is some(day) { day.report.signings == @next_signings }

fn new_town(kind: Kind) -> History { new_season(Random.below(1_000_000), kind) }

fn read_save() -> History? { json.try_decode<History>(try Storage.get(:local, save_key)) }

// This saves the whole history, so that a save that failed leaves no gap in the next. It also keeps
// the first town, and runs again if the save is erased while the page is open.
task save {
  run while @history != @saved
  restart on @history

  @has_lost_moves = false

  // A tab that was asleep may have missed another's moves, which come first.
  follow_other_tab()
  if @history == @saved { return }
  @slot.set(@history)
  if not @slot.has_failed { @saved = @history }
}

fn follow_other_tab() {
  (found, had_unsaved_moves) = (read_save(), @has_unsaved_moves)
  if found == @saved { return }
  @saved = found
  if had_unsaved_moves {
    // A save with no moves has nothing to lose, and merely opening a tab can make one.
    if found is none or found?.moves == [] { return }
    @has_lost_moves = true
  }

  resume(found else @first_town)
}

fn resume(from: History) {
  @history = from
  @latest = from.replay()
  saturday.leave()
}

pub fn start_again(kind: Kind) { resume(new_town(kind)) }

pub fn play_again(in_same_town: Bool) {
  kind = @history.kind
  resume(if in_same_town { new_season(@history.seed, kind) } else { new_town(kind) })
}

pub fn make(move: Move) -> ignorable Bool {
  // A move is recorded once if the rules accept it, and otherwise not at all.
  claim make_move.calls.size == 1 and record.calls.size == Int(result)
  claim every make_move(_, made) returned is_accepted { made == move and is_accepted == result }
  claim before record(recorded) { recorded == move }

  if not make_move(edit @latest, move) { return false }
  record(move)
  true
}

fn record(move: Move) { @history.add(move) }

// This is `make(:end_week)`, but it keeps the report to show.
pub fn end_week() {
  claim Game.end_week.calls.size == Int(not old @latest.is_over)
  claim record.calls.size == Game.end_week.calls.size
  claim before record(recorded) { recorded == :end_week }

  if @latest.is_over { return }
  town = copy @latest
  saturday.begin(Saturday { town, report: @latest.end_week() })
  record(:end_week)
}
