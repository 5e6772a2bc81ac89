// Tells the player how a cake would get to a wedding, or what stands in its way.
import ./carts { Tiers }
import ./deliveries { Delivery, deliver, is_well_driven }
import ./game { Game }
import ./paving { gains, paving_price, with_all_paved }
import ./reach { is_possible }
import ./roadworks { Roadworks, cheapest_cure, is_cheapest_cure, is_cure }
import ./routes { Route, leads }
import ./weddings { Booking, Wedding, would_take }

pub type Advice = ready(Delivery) | needs_paving(Roadworks) | needs_upgrade

pub fn advise(game: Game, wedding: Wedding, tiers: Tiers) -> Advice {
  claim if result is :needs_paving(works) {
    is_possible(with_all_paved(game.streets, works.too_rough), game.you.trip(tiers, wedding.venue))
  }

  spec wanted = game.you.trip(tiers, wedding.venue)
  claim if would_take(wedding, tiers) { (result is :ready(_)) == is_possible(game.streets, wanted) }
  claim if result is :ready(delivery) {
    delivery.wedding == wedding
      and game.survey().quote(wedding, tiers)
        == Booking { tiers: delivery.tiers, fee: delivery.fee }
      and is_well_driven(delivery, game.streets, game.you)
  }

  claim if result is :needs_paving(works) { is_cheapest_cure(game.streets, wanted, works) }
  claim if result is :needs_upgrade {
    every ids: List<Int> { not is_cure(game.streets, wanted, ids) }
  }

  // Unless no street leads there at all, the cart really is what's at fault.
  claim if result is :needs_upgrade and tiers <= game.you.cart.carries(:paved) {
    every route: Route { not leads(game.streets, route, wanted.start, wanted.end) }
  }

  if game.survey().quote(wedding, tiers) is some(booking) {
    return :ready(deliver(game.streets, game.you, wedding, tiers, booking.fee))
  }

  works =
    cheapest_cure(game.streets, game.you.trip(tiers, wedding.venue)) else return :needs_upgrade
  :needs_paving(works)
}

// Up to five streets whose paving would most extend the player's reach, with the number of venues
// that each would help.
pub fn best_streets(game: Game) -> List<(Int, Int)> {
  var best: List<(Int, Int)> =
    List.filled_by(game.streets.size, id => (id, gains(game.streets, id, game.you).size))
  best.retain(((_, gained)) => gained > 0)
  best.sort_by(((id, gained)) => (-gained, paving_price(game.streets[id])))
  best.truncate(5)
  best
}
