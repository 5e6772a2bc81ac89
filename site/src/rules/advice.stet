// Tells the player how a cake would get to a wedding, or what stands in its way.
import ./bakeries { Pounds }
import ./carts { Tiers }
import ./deliveries { Delivery, deliver, is_well_driven }
import ./game { Game }
import ./paving { gains, paving_price, still_leads, with_all_paved }
import ./reach { Trip, arrives_whole, is_possible }
import ./routes {
  Route, Toll, cheapest_routes, is_open, leads, paying_once_is_no_dearer, toll_if_used,
  toll_paid_once,
}
import ./streets { Street }
import ./weddings { Booking, Wedding, would_take }

// The route that would cost least to make smooth enough, and those of its streets that need paving.
pub data Roadworks { route: Route, too_rough: List<Int>, price: Pounds }

pub type Advice = ready(Delivery) | needs_paving(Roadworks) | needs_upgrade

pub fn advise(game: Game, wedding: Wedding, tiers: Tiers) -> Advice {
  claim if result is :needs_paving(works) {
    is_possible(with_all_paved(game.streets, works.too_rough), game.you.trip(tiers, wedding.venue))
  }

  spec wanted = game.you.trip(tiers, wedding.venue)
  claim if would_take(wedding, tiers) { (result is :ready(_)) == is_possible(game.streets, wanted) }
  claim if result is :ready(delivery) {
    delivery.wedding == wedding
      and game.survey().quote(wedding, tiers)
        == Booking { tiers: delivery.tiers, fee: delivery.fee }
      and is_well_driven(delivery, game.streets, game.you)
  }

  claim if result is :needs_paving(works) { is_cheapest_cure(game.streets, wanted, works) }
  claim if result is :needs_upgrade {
    every ids: List<Int> { not is_cure(game.streets, wanted, ids) }
  }

  // Unless no street leads there at all, the cart really is what's at fault.
  claim if result is :needs_upgrade and tiers <= game.you.cart.carries(:paved) {
    every route: Route { not leads(game.streets, route, wanted.start, wanted.end) }
  }

  if game.survey().quote(wedding, tiers) is some(booking) {
    return :ready(deliver(game.streets, game.you, wedding, booking))
  }

  trip = game.you.trip(tiers, wedding.venue)
  tolls = game.streets.map(street => price_to_smooth(street, trip))
  prove every ids: List<Int> {
    every route: Route {
      if is_smoothed(game.streets, trip, ids, route) {
        is_open(tolls, route) and toll_paid_once(tolls, route) <= price_of_all(game.streets, ids)
      }
    }
  } by {
    cure_covers_the_tolls(game.streets, trip, tolls, ids, route)
  }

  found = cheapest_routes(game.streets, tolls, trip.start)[Int(trip.end)] else return :needs_upgrade
  too_rough = found.route.filter(id => tolls[id] != 0)
  spec paved = with_all_paved(game.streets, too_rough)
  proof still_leads(paved, game.streets, found.route, trip.start, trip.end)
  prove arrives_whole(paved, trip, found.route)
  proof paying_once_is_no_dearer(tolls, found.route)
  proof sum_same(
    range_list(0, tolls.size),
    id => toll_if_used(tolls, found.route, id),
    id => price_if_chosen(game.streets, too_rough, id),
  )

  :needs_paving(Roadworks { route: found.route, too_rough, price: found.cost })
}

// The cake could get through if these streets were paved.
pub spec fn is_cure(streets: [Street], trip: Trip, ids: [Int]) -> Bool {
  any route: Route { is_smoothed(streets, trip, ids, route) }
}

pub spec fn is_smoothed(streets: [Street], trip: Trip, ids: [Int], route: [Int]) -> Bool {
  leads(streets, route, trip.start, trip.end) and every id in route {
    streets.get(id) is some(street)
      and trip.tiers <= trip.cart.carries(if ids.has(id) { :paved } else { street.surface })
  }
}

// The advised streets open the route that's drawn, they cost what's said, and no cure costs less.
pub spec fn is_cheapest_cure(streets: [Street], trip: Trip, works: Roadworks) -> Bool {
  is_smoothed(streets, trip, works.too_rough, works.route)
    and works.price == price_of_all(streets, works.too_rough)
    and every ids: List<Int> {
      if is_cure(streets, trip, ids) { works.price <= price_of_all(streets, ids) }
    }
}

// The whole bill for these streets, before any rival's share.
pub spec fn price_of_all(streets: [Street], ids: [Int]) -> Int {
  range_list(0, streets.size).sum(id => price_if_chosen(streets, ids, id))
}

pub spec fn price_if_chosen(streets: [Street], ids: [Int], id: Int) -> Int {
  if ids.has(id) and streets.get(id) is some(street) { paving_price(street) } else { 0 }
}

fn price_to_smooth(street: Street, trip: Trip) -> Toll? {
  if trip.tiers > trip.cart.carries(:paved) { return none }
  if trip.tiers > trip.cart.carries(street.surface) { paving_price(street) } else { 0 }
}

// Up to five streets whose paving would most extend the player's reach, with the number of venues
// that each would help.
pub fn best_streets(game: Game) -> List<(Int, Int)> {
  var best: List<(Int, Int)> =
    List.filled_by(game.streets.size, id => (id, gains(game.streets, id, game.you).size))
  best.retain(((_, gained)) => gained > 0)
  best.sort_by(((id, gained)) => (-gained, paving_price(game.streets[id])))
  best.truncate(5)
  best
}

// Any paving that makes a route smooth enough includes every street of it that has a toll.
proof fn cure_covers_the_tolls(
  streets: [Street],
  trip: Trip,
  tolls: [Toll?],
  ids: [Int],
  route: [Int],
) {
  require tolls.size == streets.size and is_smoothed(streets, trip, ids, route)
  require every id, street in streets { tolls[id] == price_to_smooth(street, trip) }
  claim is_open(tolls, route) and toll_paid_once(tolls, route) <= price_of_all(streets, ids)

  sum_le(
    range_list(0, streets.size),
    id => toll_if_used(tolls, route, id),
    id => price_if_chosen(streets, ids, id),
  )
}
