// The game that's being played.
import ./rules/carts { Tiers, Upgrade }
import ./rules/game { Game, Report }
import ./rules/timetable { last_minute, schedule }
import ./rules/town { Address }

const minutes_a_second = 4.0

// A week is settled the moment that it ends. Its wedding day is then shown in the town as it was.
pub data Saturday { town: Game, report: Report }

var latest = Game(2)
pub var saturday: Saturday? = none
pub var minute = 0.0

pub live game = @saturday?.town else @latest
pub live survey = @game.survey()
pub live runs = schedule(@saturday?.report.deliveries else [])
pub live are_carts_out = @minute < last_minute(@runs)

pub fn book(venue: Address, tiers: Tiers) { _ = @latest.book(venue, tiers) }

pub fn cancel(venue: Address) { _ = @latest.cancel(venue) }

pub fn pave(id: Int) -> Bool { @latest.pave(id) }

pub fn buy(upgrade: Upgrade) { _ = @latest.buy(upgrade) }

pub fn end_week() {
  town = copy @latest
  @saturday = Saturday { town, report: @latest.end_week() }
  @minute = 0.0
  if Window.matches_media("(prefers-reduced-motion: reduce)") { hurry_carts() }
}

pub fn hurry_carts() { @minute = last_minute(@runs) }

pub fn leave_saturday() { @saturday = none }

task drive {
  run while @are_carts_out

  var last_frame = await Window.next_frame()
  loop {
    now = await Window.next_frame()

    // A hidden tab gets no frames, so a long gap counts as a short one.
    @minute += min(now - last_frame, 250.0) / 1000.0 * minutes_a_second
    last_frame = now
  }
}
