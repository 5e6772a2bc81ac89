// The cheapest paving that would let a cake through, from any shop.
import ./bakeries { Pounds }
import ./paving { paving_price, still_leads, with_all_paved }
import ./reach { Trip, arrives_whole, is_possible }
import ./routes {
  Route, Toll, cheapest_routes, is_open, leads, paying_once_is_no_dearer, toll_if_used,
  toll_paid_once, total_toll,
}
import ./streets { Street }

// The route that would cost least to make smooth enough, and those of its streets that need paving.
pub data Roadworks { route: Route, too_rough: List<Int>, price: Pounds }

// This is none if no paving would do.
pub fn cheapest_cure(streets: [Street], trip: Trip) -> Roadworks? {
  claim if result is some(works) {
    is_cheapest_cure(streets, trip, works)
      and is_possible(with_all_paved(streets, works.too_rough), trip)
  } else {
    every ids: List<Int> { not is_cure(streets, trip, ids) }
  }

  claim if result is none and trip.tiers <= trip.cart.carries(:paved) {
    every route: Route { not leads(streets, route, trip.start, trip.end) }
  }

  // A cake that can already arrive needs no paving, and any other needs some that isn't free.
  claim if result is some(works) {
    if is_possible(streets, trip) {
      works.too_rough == [] and works.price == 0
    } else {
      works.price > 0
    }
  }

  tolls = streets.map(street => price_to_smooth(street, trip))
  prove every ids: List<Int> {
    every route: Route {
      if is_smoothed(streets, trip, ids, route) {
        is_open(tolls, route) and toll_paid_once(tolls, route) <= price_of_all(streets, ids)
      }
    }
  } by {
    cure_covers_the_tolls(streets, trip, tolls, ids, route)
  }

  found = try cheapest_routes(streets, tolls, trip.start)[Int(trip.end)]
  too_rough = found.route.filter(id => tolls[id] != 0)
  spec paved = with_all_paved(streets, too_rough)
  proof still_leads(paved, streets, found.route, trip.start, trip.end)
  prove arrives_whole(paved, trip, found.route)
  proof paying_once_is_no_dearer(tolls, found.route)
  proof sum_same(
    range_list(0, tolls.size),
    id => toll_if_used(tolls, found.route, id),
    id => price_if_chosen(streets, too_rough, id),
  )

  prove every route: Route {
    if arrives_whole(streets, trip, route) {
      is_open(tolls, route) and total_toll(tolls, route) == 0
    }
  }

  prove if is_possible(streets, trip) { found.cost == 0 }
  prove if too_rough.first() is some(id) {
    0 < price_if_chosen(streets, too_rough, id) <= found.cost
  }

  prove if too_rough == [] { arrives_whole(streets, trip, found.route) }
  Roadworks { route: found.route, too_rough, price: found.cost }
}

// The cake could get through if these streets were paved.
pub spec fn is_cure(streets: [Street], trip: Trip, ids: [Int]) -> Bool {
  any route: Route { is_smoothed(streets, trip, ids, route) }
}

pub spec fn is_smoothed(streets: [Street], trip: Trip, ids: [Int], route: [Int]) -> Bool {
  leads(streets, route, trip.start, trip.end) and every id in route {
    streets.get(id) is some(street)
      and trip.tiers <= trip.cart.carries(if ids.has(id) { :paved } else { street.surface })
  }
}

// The advised streets open the route that's drawn, they cost what's said, and no cure costs less.
pub spec fn is_cheapest_cure(streets: [Street], trip: Trip, works: Roadworks) -> Bool {
  is_smoothed(streets, trip, works.too_rough, works.route)
    and works.price == price_of_all(streets, works.too_rough)
    and every ids: List<Int> {
      if is_cure(streets, trip, ids) { works.price <= price_of_all(streets, ids) }
    }
}

// The whole bill for these streets, before any rival's share.
pub spec fn price_of_all(streets: [Street], ids: [Int]) -> Int {
  range_list(0, streets.size).sum(id => price_if_chosen(streets, ids, id))
}

pub spec fn price_if_chosen(streets: [Street], ids: [Int], id: Int) -> Int {
  if ids.has(id) and streets.get(id) is some(street) { paving_price(street) } else { 0 }
}

fn price_to_smooth(street: Street, trip: Trip) -> Toll? {
  if trip.tiers > trip.cart.carries(:paved) { return none }
  if trip.tiers > trip.cart.carries(street.surface) { paving_price(street) } else { 0 }
}

// Any paving that makes a route smooth enough includes every street of it that has a toll.
proof fn cure_covers_the_tolls(
  streets: [Street],
  trip: Trip,
  tolls: [Toll?],
  ids: [Int],
  route: [Int],
) {
  require tolls.size == streets.size and is_smoothed(streets, trip, ids, route)
  require every id, street in streets { tolls[id] == price_to_smooth(street, trip) }
  claim is_open(tolls, route) and toll_paid_once(tolls, route) <= price_of_all(streets, ids)

  sum_le(
    range_list(0, streets.size),
    id => toll_if_used(tolls, route, id),
    id => price_if_chosen(streets, ids, id),
  )
}
