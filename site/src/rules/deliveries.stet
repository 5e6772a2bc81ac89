// The wedding day: which shop takes each cake, by which route, and what it earns.
import ./bakeries { Bakery, Pounds, cakes_a_week }
import ./carts { Cart, Tiers }
import ./quotes { Survey }
import ./reach { Limit, Reach, is_possible, is_quickest, minutes_along, quickest_route }
import ./routes { Route }
import ./streets { Street }
import ./town { Shop }
import ./weddings { Wedding, would_take }

// A couple tips one percent of the fee for each minute by which the cake beats this time.
pub const tipping_minutes = 25

pub data Delivery {
  shop: Shop,
  cart: Cart,
  wedding: Wedding,
  tiers: Tiers,
  fee: Pounds,
  route: Route,
  minutes: Int,
}

pub fn Delivery.tip(self) -> Pounds { @fee * max(tipping_minutes - @minutes, 0) / 100 }

pub fn Delivery.drivers_cut(self) -> Pounds { @fee * @cart.driver.cut / 100 }

pub fn Delivery.earnings(self) -> Pounds {
  claim result == pay_for(self)

  // However slow the trip and however dear the driver, the shop keeps most of its fee.
  claim 100 * result >= 80 * @fee

  @fee + @tip() - @drivers_cut()
}

pub fn earnings_of(shop: Shop, deliveries: [Delivery]) -> Pounds {
  claim result == pay_due(shop, deliveries)

  deliveries.sum(delivery => if delivery.shop == shop { delivery.earnings() } else { 0 })
}

// The fee, plus 1% for each minute under 25, less the driver's share. The figures are written out
// again here, so that a slip in the code's own can't change both.
pub spec fn pay_for(delivery: Delivery) -> Int {
  cut = match delivery.cart.driver {
    :pip => 0
    :marta => delivery.fee / 10
    :anselm => delivery.fee / 5
  }

  tip = if delivery.minutes < 25 { delivery.fee * (25 - delivery.minutes) / 100 } else { 0 }
  delivery.fee + tip - cut
}

pub spec fn pay_due(shop: Shop, deliveries: [Delivery]) -> Int {
  deliveries.sum(delivery => if delivery.shop == shop { pay_for(delivery) } else { 0 })
}

pub fn deliver(
  streets: [Street],
  bakery: Bakery,
  wedding: Wedding,
  tiers: Tiers,
  fee: Pounds,
) -> Delivery {
  proved require is_possible(streets, bakery.trip(tiers, wedding.venue))
  claim result.shop == bakery.shop and result.cart == bakery.cart and result.wedding == wedding
  claim result.tiers == tiers and result.fee == fee
  claim is_quickest(streets, bakery.trip(tiers, wedding.venue), result.route)
  claim result.minutes == minutes_along(streets, result.route)

  found = quickest_route(streets, bakery.trip(tiers, wedding.venue)) else never
  Delivery {
    shop: bakery.shop,
    cart: bakery.cart,
    wedding,
    tiers,
    fee,
    route: found.route,
    minutes: found.cost,
  }
}

// How the weddings that are left over are ranked. `ranked_once` goes by what either rival could
// bring, even one whose oven is full, and is only kept so that older saves replay as they were.
pub type Order = ranked_once | one_at_a_time

// The richest wedding that has no cake yet, and that a rival with room could bake for. Of several,
// it's the earliest in the list.
pub fn next_leftover(
  order: Order,
  survey: Survey,
  weddings: [Wedding],
  earlier: [Delivery],
) -> Wedding? {
  claim match result {
    some(next) =>
      weddings.has(next) and not has_cake(next, earlier) and worth(survey, next, earlier) > 0
    none => every wedding in weddings {
      has_cake(wedding, earlier) or worth(survey, wedding, earlier) == 0
    }
  }

  claim if order == :one_at_a_time and result is some(next) {
    every wedding in weddings {
      has_cake(wedding, earlier) or worth(survey, wedding, earlier) <= worth(survey, next, earlier)
    }
  }

  open = weddings.filter(wedding => {
    not has_cake(wedding, earlier) and worth(survey, wedding, earlier) > 0
  })

  open.max_by(wedding => worth(survey, wedding, if order == :ranked_once { [] } else { earlier }))
}

pub fn has_cake(wedding: Wedding, deliveries: [Delivery]) -> Bool {
  deliveries.any(made => made.wedding == wedding)
}

// The full fee for the tallest cake that a rival with room could bring, or 0 if there's none.
pub fn worth(survey: Survey, wedding: Wedding, earlier: [Delivery]) -> Pounds {
  claim every rival in [Shop.bruno, :odile] {
    every tiers: Tiers {
      is_in_reach = tiers <= survey.of(rival).at(wedding.venue)
      if cakes_from(rival, earlier) < 2 and is_in_reach and would_take(wedding, tiers) {
        result >= wedding.full_fee(tiers) > 0
      }
    }
  }

  brunos = offer_if_free(:bruno, survey.bruno, wedding, earlier)
  odiles = offer_if_free(:odile, survey.odile, wedding, earlier)
  wedding.full_fee(Tiers.of(max(brunos, odiles)) else return 0)
}

// A wedding that the player leaves goes to the rival with the taller cake. If their cakes match,
// it goes to the one who has had the worse season.
pub fn rival_delivery(
  streets: [Street],
  bruno: Bakery,
  odile: Bakery,
  wedding: Wedding,
  earlier: [Delivery],
) -> Delivery? {
  claim if result is some(delivery) {
    delivery.wedding == wedding
      and (is_well_driven(delivery, streets, bruno) or is_well_driven(delivery, streets, odile))
  }

  claim if result is some(delivery) {
    would_take(wedding, delivery.tiers) and cakes_from(delivery.shop, earlier) < cakes_a_week
  }

  brunos = offer_if_free(bruno.shop, bruno.reach(streets), wedding, earlier)
  odiles = offer_if_free(odile.shop, odile.reach(streets), wedding, earlier)
  winner = if (brunos, odile.takings) >= (odiles, bruno.takings) { bruno } else { odile }
  tiers = try Tiers.of(max(brunos, odiles))
  deliver(streets, winner, wedding, tiers, wedding.fee(tiers, min(brunos, odiles)))
}

fn offer_if_free(rival: Shop, reach: Reach, wedding: Wedding, earlier: [Delivery]) -> Limit {
  if earlier.count(delivery => delivery.shop == rival) >= cakes_a_week { return 0 }
  wedding.offer(reach.at(wedding.venue))
}

// This bakery's cart takes the cake by the quickest route that's smooth enough for it.
pub spec fn is_well_driven(delivery: Delivery, streets: [Street], bakery: Bakery) -> Bool {
  delivery.shop == bakery.shop
    and delivery.cart == bakery.cart
    and delivery.minutes == minutes_along(streets, delivery.route)
    and is_quickest(streets, bakery.trip(delivery.tiers, delivery.wedding.venue), delivery.route)
}

pub spec fn cakes_from(shop: Shop, deliveries: [Delivery]) -> Int {
  deliveries.count(delivery => delivery.shop == shop)
}
