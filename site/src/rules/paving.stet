// What paving a street does for each shop, what it costs, and who pays.
import ./bakeries { Bakery, Pounds }
import ./carts { Tiers }
import ./reach { Trip, arrives_whole, is_possible }
import ./routes { Route, leads }
import ./streets { Street }
import ./town { Address, venues }

// A rival will pay this much for each venue where paving lets them deliver a taller cake.
const worth_of_a_venue = 25

pub fn with_paved(streets: [Street], id: Int) -> List<Street> {
  require 0 <= id < streets.size
  claim is_as_smooth(result, streets)
  claim result == streets.with_item_at(id, Street { ..streets[id], surface: :paved })

  var paved: List<Street> = streets
  paved[id].surface = :paved
  paved
}

pub fn with_all_paved(streets: [Street], ids: [Int]) -> List<Street> {
  claim is_as_smooth(result, streets)
  claim every id, street in streets {
    result[id] == Street { ..street, surface: if ids.has(id) { :paved } else { street.surface } }
  }

  List.filled_by(streets.size, id => {
    if ids.has(id) { Street { ..streets[id], surface: :paved } } else { streets[id] }
  })
}

// Paving costs a pound for two meters, and more the further uphill the stone has to be hauled.
pub fn paving_price(street: Street) -> Pounds {
  claim result > 0

  height = 700 - min(street.from.y, street.to.y)
  street.meters.ceil_div(2) + height / 20 * 10
}

// The venues where paving this street would let the shop deliver a taller cake.
pub fn gains(streets: [Street], id: Int, bakery: Bakery) -> List<Address> {
  require 0 <= id < streets.size
  claim (result.size > 0) == extends_reach(streets, id, bakery)

  before = bakery.reach(streets)
  after = bakery.reach(with_paved(streets, id))
  gained = venues.filter(venue => after.at(venue) > before.at(venue))
  prove if gained.first() is some(venue) {
    trip = bakery.trip(after.at(venue), venue)
    venues.has(venue)
      and is_possible(with_paved(streets, id), trip)
      and not is_possible(streets, trip)
  }

  gained
}

// After this paving, there's a cake that the shop can deliver to some venue and couldn't before.
pub spec fn extends_reach(streets: [Street], id: Int, bakery: Bakery) -> Bool {
  street = streets.get(id) else return false
  paved = streets.with_item_at(id, Street { ..street, surface: :paved })
  any venue in venues {
    any tiers: Tiers {
      trip = bakery.trip(tiers, venue)
      is_possible(paved, trip) and not is_possible(streets, trip)
    }
  }
}

// What a rival agrees to put toward a street that the player paves.
pub fn rival_share(streets: [Street], id: Int, rival: Bakery) -> Pounds {
  require 0 <= id < streets.size
  claim if result > 0 { extends_reach(streets, id, rival) }
  claim if extends_reach(streets, id, rival)
      and rival.purse > 0
      and paving_price(streets[id]) >= 3 {
    result > 0
  }

  claim result <= rival.purse and 3 * result <= paving_price(streets[id])

  worth = gains(streets, id, rival).size * worth_of_a_venue
  min(worth, min(paving_price(streets[id]) / 3, rival.purse))
}

// What a rival who goes halves pays, in place of that share.
pub fn half_price(street: Street) -> Pounds {
  claim 2 * result <= paving_price(street) <= 2 * result + 1

  paving_price(street) / 2
}

// These are the same streets, and none has become rougher.
pub spec fn is_as_smooth(after: [Street], before: [Street]) -> Bool {
  after.size == before.size and every id in 0..before.size {
    after[id].from == before[id].from
      and after[id].to == before[id].to
      and after[id].surface.tiers >= before[id].surface.tiers
  }
}

// Paving any number of streets leaves every shop's limit at every address at least as high.
pub proof fn paving_never_reduces_reach(
  after: [Street],
  before: [Street],
  bakery: Bakery,
  end: Address,
) {
  require is_as_smooth(after, before)
  claim bakery.reach(after).at(end) >= bakery.reach(before).at(end)

  limit = bakery.reach(before).at(end)
  if limit > 0 { stays_possible(after, before, bakery.trip(limit, end)) }
}

// A trip that was possible still is, after any paving.
pub proof fn stays_possible(after: [Street], before: [Street], trip: Trip) {
  require is_as_smooth(after, before)
  claim if is_possible(before, trip) { is_possible(after, trip) }

  prove every route: Route {
    if arrives_whole(before, trip, route) { arrives_whole(after, trip, route) }
  } by {
    still_leads(after, before, route, trip.start, trip.end)
  }
}

pub proof fn still_leads(
  after: [Street],
  before: [Street],
  route: [Int],
  start: Address,
  end: Address,
) {
  require is_as_smooth(after, before)
  claim leads(after, route, start, end) == leads(before, route, start, end)

  if route.last() is some(last) and before.get(last) is some(street) {
    still_leads(after, before, route[..route.size - 1], start, street.other_end(end))
  }
}
