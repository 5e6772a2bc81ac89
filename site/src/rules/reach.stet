// Where a cart can take a cake: the tier limit at each address, and the route that a driver takes.
import ./carts { Cart, Tiers, most_tiers }
import ./routes { Found, Route, Toll, cheapest_routes, is_open, leads, total_toll }
import ./streets { Street }
import ./town { Address }

// A cake of some height, to be carried from one address to another.
pub data Trip { cart: Cart, tiers: Tiers, start: Address, end: Address }

// The route gets there, and even its roughest street is smooth enough for the cake.
pub spec fn arrives_whole(streets: [Street], trip: Trip, route: [Int]) -> Bool {
  leads(streets, route, trip.start, trip.end) and every id in route {
    streets.get(id) is some(street) and trip.tiers <= trip.cart.carries(street.surface)
  }
}

pub spec fn is_possible(streets: [Street], trip: Trip) -> Bool {
  any route: Route { arrives_whole(streets, trip, route) }
}

pub spec fn minutes_along(streets: [Street], route: [Int]) -> Int {
  route.sum(id => streets.get(id)?.minutes() else 0)
}

pub spec fn is_quickest(streets: [Street], trip: Trip, route: [Int]) -> Bool {
  arrives_whole(streets, trip, route) and every other: Route {
    if arrives_whole(streets, trip, other) {
      minutes_along(streets, route) <= minutes_along(streets, other)
    }
  }
}

// The quickest route that's smooth enough for the cake. Its cost is in minutes.
pub fn quickest_route(streets: [Street], trip: Trip) -> Found? {
  claim (result is not none) == is_possible(streets, trip)
  claim if result is some(found) {
    is_quickest(streets, trip, found.route) and found.cost == minutes_along(streets, found.route)
  }

  smooth_routes(streets, trip.cart, trip.tiers, trip.start)[Int(trip.end)]
}

fn smooth_routes(streets: [Street], cart: Cart, tiers: Tiers, start: Address) -> List<Found?> {
  claim result.size == Address.all.size
  claim every end: Address {
    (result[Int(end)] is not none) == is_possible(streets, Trip { cart, tiers, start, end })
  }

  claim every end: Address {
    if result[Int(end)] is some(found) {
      is_quickest(streets, Trip { cart, tiers, start, end }, found.route)
        and found.cost == minutes_along(streets, found.route)
    }
  }

  tolls = streets.map(street => minutes_if_smooth(street, cart, tiers))
  prove every route: Route {
    if is_open(tolls, route) { total_toll(tolls, route) == minutes_along(streets, route) }
  }

  prove every end: Address {
    every route: Route {
      arrives_whole(streets, Trip { cart, tiers, start, end }, route)
        == (leads(streets, route, start, end) and is_open(tolls, route))
    }
  }

  cheapest_routes(streets, tolls, start)
}

fn minutes_if_smooth(street: Street, cart: Cart, tiers: Tiers) -> Toll? {
  if tiers > cart.carries(street.surface) { return none }
  street.minutes()
}

// A limit would be 0 for an address with no street to it, though this town has none.
pub type Limit = Int where 0 <= it <= most_tiers

// The tallest cake that a shop can deliver to each address.
pub data Reach { limits: List<Limit> } where limits.size == Address.all.size

pub fn Reach.at(self, address: Address) -> Limit { @limits[Int(address)] }

pub fn reach_from(streets: [Street], cart: Cart, start: Address) -> Reach {
  // Each limit is exact: every cake up to it can arrive, and no taller one can.
  claim every end: Address {
    every tiers: Tiers {
      (tiers <= result.at(end)) == is_possible(streets, Trip { cart, tiers, start, end })
    }
  }

  var limits: List<Limit> = List.filled(Address.all.size, 0)
  for tried in 1..=most_tiers {
    invariant limits.size == Address.all.size and every limit in limits { limit < tried }
    invariant every end: Address {
      every tiers: Tiers {
        if tiers < tried {
          (tiers <= limits[Int(end)]) == is_possible(streets, Trip { cart, tiers, start, end })
        }
      }
    }

    found = smooth_routes(streets, cart, tried, start)
    limits = List.filled_by(limits.size, at => if found[at] is none { limits[at] } else { tried })
  }

  Reach { limits }
}
