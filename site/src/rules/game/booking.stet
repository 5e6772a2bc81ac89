// Booking a cake for one of this week's weddings, and canceling it.
part of game

pub fn Game.cakes_booked(self) -> Int { @weddings.count(wedding => wedding.booking is not none) }

// A wedding that's already booked can change its cake, even when the oven is full.
pub fn Game.has_room_for(self, wedding: Wedding) -> Bool {
  wedding.booking is not none or @cakes_booked() < cakes_a_week
}

pub fn Game.book(edit self, venue: Address, tiers: Tiers) -> Bool {
  claim result == can_book(old self, venue, tiers)
  claim if result { is_booked_as_quoted(self, old self, venue, tiers) }
  claim result or identical(self, old self)

  at = @weddings.find_where(wedding => wedding.venue == venue) else return false
  booking = @survey().quote(@weddings[at], tiers) else return false
  if @weddings[at].contract is not none or not @has_room_for(@weddings[at]) { return false }
  @weddings[at].booking = booking
  true
}

pub spec fn can_book(game: Game, venue: Address, tiers: Tiers) -> Bool {
  any wedding in game.weddings {
    wedding.venue == venue
      and wedding.contract is none
      and game.survey().quote(wedding, tiers) is not none
      and (wedding.booking is not none or game.cakes_booked() < 2)
  }
}

// The wedding at this venue gets the booking that was quoted for it, and nothing else changes.
pub spec fn is_booked_as_quoted(after: Game, before: Game, venue: Address, tiers: Tiers) -> Bool {
  differs_in_one_booking(after, before, venue) and every at, wedding in before.weddings {
    if wedding.venue == venue {
      after.weddings[at].booking == before.survey().quote(wedding, tiers)
    }
  }
}

pub fn Game.cancel(edit self, venue: Address) -> Bool {
  claim result == can_cancel(old self, venue)
  claim if result { is_canceled(self, old self, venue) } else { identical(self, old self) }

  at = @weddings.find_where(wedding => wedding.venue == venue) else return false
  @weddings[at].booking.take() is not none
}

pub spec fn can_cancel(game: Game, venue: Address) -> Bool {
  any wedding in game.weddings { wedding.venue == venue and wedding.booking is not none }
}

pub spec fn is_canceled(after: Game, before: Game, venue: Address) -> Bool {
  differs_in_one_booking(after, before, venue) and not can_cancel(after, venue)
}

// Apart from the booking at this venue, everything is the same, including the other booking.
pub spec fn differs_in_one_booking(after: Game, before: Game, venue: Address) -> Bool {
  identical(after, Game { ..before, weddings: after.weddings })
    and after.weddings.size == before.weddings.size
    and every at, was in before.weddings {
      now = after.weddings[at]
      now == if was.venue == venue { Wedding { ..was, booking: now.booking } } else { was }
    }
}
