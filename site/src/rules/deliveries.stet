// One cake's trip to its wedding: the route that it takes, and what it earns.
import ./bakeries { Bakery, Pounds }
import ./carts { Cart, Tiers }
import ./reach { is_possible, is_quickest, minutes_along, quickest_route }
import ./routes { Route }
import ./streets { Street }
import ./town { Shop }
import ./weddings { Wedding }

// A couple tips one percent of the fee for each minute by which the cake beats this time.
pub const tipping_minutes = 25

pub data Delivery {
  shop: Shop,
  cart: Cart,
  wedding: Wedding,
  tiers: Tiers,
  fee: Pounds,
  route: Route,
  minutes: Int,
}

pub fn Delivery.tip(self) -> Pounds { @fee * max(tipping_minutes - @minutes, 0) / 100 }

pub fn Delivery.drivers_cut(self) -> Pounds { @fee * @cart.driver.cut / 100 }

pub fn Delivery.earnings(self) -> Pounds {
  claim result == pay_for(self)

  // However slow the trip and however dear the driver, the shop keeps most of its fee.
  claim 100 * result >= 80 * @fee

  @fee + @tip() - @drivers_cut()
}

pub fn earnings_of(shop: Shop, deliveries: [Delivery]) -> Pounds {
  claim result == pay_due(shop, deliveries)

  deliveries.sum(delivery => if delivery.shop == shop { delivery.earnings() } else { 0 })
}

// The fee, plus 1% for each minute under 25, less the driver's share. The figures are written out
// again here, so that a slip in the code's own can't change both.
pub spec fn pay_for(delivery: Delivery) -> Int {
  cut = match delivery.cart.driver {
    :pip => 0
    :marta => delivery.fee / 10
    :anselm => delivery.fee / 5
  }

  tip = if delivery.minutes < 25 { delivery.fee * (25 - delivery.minutes) / 100 } else { 0 }
  delivery.fee + tip - cut
}

pub spec fn pay_due(shop: Shop, deliveries: [Delivery]) -> Int {
  deliveries.sum(delivery => if delivery.shop == shop { pay_for(delivery) } else { 0 })
}

pub fn deliver(
  streets: [Street],
  bakery: Bakery,
  wedding: Wedding,
  tiers: Tiers,
  fee: Pounds,
) -> Delivery {
  proved require is_possible(streets, bakery.trip(tiers, wedding.venue))
  claim result.shop == bakery.shop and result.cart == bakery.cart and result.wedding == wedding
  claim result.tiers == tiers and result.fee == fee
  claim is_quickest(streets, bakery.trip(tiers, wedding.venue), result.route)
  claim result.minutes == minutes_along(streets, result.route)

  found = quickest_route(streets, bakery.trip(tiers, wedding.venue)) else never
  Delivery {
    shop: bakery.shop,
    cart: bakery.cart,
    wedding,
    tiers,
    fee,
    route: found.route,
    minutes: found.cost,
  }
}

// This bakery's cart takes the cake by the quickest route that's smooth enough for it.
pub spec fn is_well_driven(delivery: Delivery, streets: [Street], bakery: Bakery) -> Bool {
  delivery.shop == bakery.shop
    and delivery.cart == bakery.cart
    and delivery.minutes == minutes_along(streets, delivery.route)
    and is_quickest(streets, bakery.trip(delivery.tiers, delivery.wedding.venue), delivery.route)
}
