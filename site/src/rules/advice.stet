// Tells the player how a cake would get to a wedding, or what stands in its way.
import ./bakeries { Pounds }
import ./carts { Tiers }
import ./deliveries { Delivery, deliver }
import ./game { Game }
import ./paving { gains, paving_price, still_leads, with_all_paved }
import ./reach { Trip, arrives_whole, is_possible }
import ./routes { Route, Toll, cheapest_routes }
import ./streets { Street }
import ./weddings { Wedding }

// The route that would cost least to make smooth enough, and those of its streets that need paving.
pub data Roadworks { route: Route, too_rough: List<Int>, price: Pounds }

pub type Advice = ready(Delivery) | needs_paving(Roadworks) | needs_upgrade

pub fn advise(game: Game, wedding: Wedding, tiers: Tiers) -> Advice {
  claim if result is :needs_paving(works) {
    is_possible(with_all_paved(game.streets, works.too_rough), game.you.trip(tiers, wedding.venue))
  }

  if game.survey().quote(wedding, tiers) is some(booking) {
    return :ready(deliver(game.streets, game.you, wedding, booking))
  }

  trip = game.you.trip(tiers, wedding.venue)
  tolls = game.streets.map(street => price_to_smooth(street, trip))
  found = cheapest_routes(game.streets, tolls, trip.start)[Int(trip.end)] else return :needs_upgrade
  too_rough = found.route.filter(id => tolls[id] != 0)
  spec paved = with_all_paved(game.streets, too_rough)
  proof still_leads(paved, game.streets, found.route, trip.start, trip.end)
  prove arrives_whole(paved, trip, found.route)
  :needs_paving(Roadworks { route: found.route, too_rough, price: found.cost })
}

fn price_to_smooth(street: Street, trip: Trip) -> Toll? {
  if trip.tiers > trip.cart.carries(:paved) { return none }
  if trip.tiers > trip.cart.carries(street.surface) { paving_price(street) } else { 0 }
}

// Up to five streets whose paving would most extend the player's reach, with the number of venues
// that each would help.
pub fn best_streets(game: Game) -> List<(Int, Int)> {
  var best: List<(Int, Int)> =
    List.filled_by(game.streets.size, id => (id, gains(game.streets, id, game.you).size))
  best.retain(((_, gained)) => gained > 0)
  best.sort_by(((id, gained)) => (-gained, paving_price(game.streets[id])))
  best.truncate(5)
  best
}
