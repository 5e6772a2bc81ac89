// Keeps the season in the browser's storage, which all of its tabs share. The season is saved as
// soon as it's shown, and after every change.
//
// All of this turns on comparing two seasons: `playing`, which this tab has, and `stored`, which
// storage had when this tab last looked.
// - When `playing` changes, the task `save` writes it. If that fails, the two differ until a later
//   save works.
// - When storage changes, `follow_other_tabs` reads it, and usually plays that season instead.
// - While storage has no season that can be read, `first_town` stands in for `stored`.
import json
import storage
import ./rules/game { Kind }
import ./rules/history { History, Move, new_season, no_season }

const save_key = "season"

pub fn new_town(kind: Kind) -> History { new_season(Random.below(1_000_000), kind) }

fn read_save() -> History? { json.try_decode<History>(try Storage.get(:local, save_key)) }

// `on.switch` is told whenever `playing` is replaced by another season, by this tab or another.
pub helper saved_season(on.switch: History) {
  // A slot whose save has failed stops following the other tabs, so this one only writes, and
  // `watcher` listens. The default is no town's, since a slot won't save that over damaged text.
  live writer = storage.slot(save_key, no_season, shows_notice: false)
  live watcher = storage.watch(save_key, on.outside_change: follow_other_tabs())

  var first_town = new_town(:friendly)
  var stored = read_save()
  pub var playing = @stored else @first_town

  // A first town that nobody has touched is no loss, even if it couldn't be saved.
  pub live has_unsaved_moves = @playing != (@stored else @first_town)

  // Whether this tab has dropped its unsaved moves for another's season, and has made none since.
  pub var has_lost_moves = false

  // The season that's being played is always one that the browser was asked to save.
  tested claim @stored == @playing or @writer.found == @playing

  pub fn add(move: Move) { @playing.add(move) }

  pub fn switch_to(season: History) {
    @playing = season
    on.switch(season)
  }

  // This saves the whole season, so that a save that failed leaves no gap in the next. It also
  // keeps the first town, and runs again if the save is erased while the page is open.
  task save {
    run while @playing != @stored
    restart on @playing

    @has_lost_moves = false

    // A tab that was asleep may have missed another's moves, which come first.
    follow_other_tabs()
    if @playing == @stored { return }
    @writer.set(@playing)
    if not @writer.has_failed { @stored = @playing }
  }

  fn follow_other_tabs() {
    (found, had_unsaved_moves) = (read_save(), @has_unsaved_moves)
    if found == @stored { return }
    @stored = found
    if had_unsaved_moves {
      // A save with no moves has nothing to lose, and merely opening a tab can make one.
      if found is none or found?.moves == [] { return }
      @has_lost_moves = true
    }

    switch_to(found else @first_town)
  }
}
