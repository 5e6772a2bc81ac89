// The wedding day that's on show, and the clock that its carts go by. The week is already settled,
// so nothing here changes the game.
import ./rules/game { Game, Report }
import ./rules/timetable { last_minute, schedule }

const minutes_a_second = 3.0

// `town` is the game as it was before the week ended, which is where the carts are shown.
pub data Saturday { town: Game, report: Report }

pub var shown: Saturday? = none
pub var minute = 0.0

pub live runs = schedule(@shown?.report.deliveries else [])
pub live are_carts_out = @minute < last_minute(@runs)

pub fn begin(take day: Saturday) {
  @shown = day
  @minute = 0.0
  if Window.matches_media("(prefers-reduced-motion: reduce)") { hurry_carts() }
}

pub fn hurry_carts() { @minute = last_minute(@runs) }

pub fn leave() { @shown = none }

task drive {
  run while @are_carts_out

  var last_frame = await Window.next_frame()
  loop {
    now = await Window.next_frame()

    // A hidden tab gets no frames, so a long gap counts as a short one.
    @minute += min(now - last_frame, 250.0) / 1000.0 * minutes_a_second
    last_frame = now
  }
}
