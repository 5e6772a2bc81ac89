import ./carts { Cart, Tiers, Upgrade }
import ./reach { Reach, Trip, reach_from }
import ./streets { Street }
import ./town { Address, Shop }

pub const cakes_a_week = 2

pub type Pounds = Int where it >= 0

// `takings` is all that the shop has earned this season, which spending doesn't reduce.
pub data Bakery { shop: Shop, cart: Cart = Cart {}, purse: Pounds, takings: Pounds = 0 }

pub fn Bakery.reach(self, streets: [Street]) -> Reach { reach_from(streets, @cart, @shop.home) }

pub fn Bakery.trip(self, tiers: Tiers, end: Address) -> Trip {
  Trip { cart: @cart, tiers, start: @shop.home, end }
}

pub fn Bakery.earn(edit self, amount: Pounds) {
  @purse += amount
  @takings += amount
}

// Returns false, and changes nothing, if there's no such upgrade left or it costs too much.
pub fn Bakery.buy(edit self, upgrade: Upgrade) -> Bool {
  (cart, price) = @cart.upgraded(upgrade) else return false
  if price > @purse { return false }
  @cart = cart
  @purse -= price
  true
}
