import ./carts { Cart, Tiers, Upgrade }
import ./reach { Reach, Trip, reach_from }
import ./streets { Street }
import ./town { Address, Shop }

pub const cakes_a_week = 2

pub type Pounds = Int where it >= 0

// `takings` is all that the shop has earned this season, which spending doesn't reduce.
pub data Bakery { shop: Shop, cart: Cart = Cart {}, purse: Pounds, takings: Pounds = 0 }

pub fn Bakery.reach(self, streets: [Street]) -> Reach { reach_from(streets, @cart, @shop.home) }

pub fn Bakery.trip(self, tiers: Tiers, end: Address) -> Trip {
  Trip { cart: @cart, tiers, start: @shop.home, end }
}

pub fn Bakery.earn(edit self, amount: Pounds) {
  @purse += amount
  @takings += amount
}

// Returns false, and changes nothing, if there's no such upgrade left or it costs too much.
pub fn Bakery.buy(edit self, upgrade: Upgrade) -> Bool {
  claim result == can_afford(old self, upgrade)
  claim if result { has_bought(self, old self, upgrade) } else { self == old self }

  (cart, price) = @cart.upgraded(upgrade) else return false
  if price > @purse { return false }
  @cart = cart
  @purse -= price
  true
}

pub spec fn can_afford(bakery: Bakery, upgrade: Upgrade) -> Bool {
  bakery.cart.upgraded(upgrade) is some((_, price)) and price <= bakery.purse
}

// The shop has the better cart, and has paid just its price, out of the purse and not the takings.
pub spec fn has_bought(after: Bakery, before: Bakery, upgrade: Upgrade) -> Bool {
  before.cart.upgraded(upgrade) is some((cart, price))
    and has_paid(after, Bakery { ..before, cart }, price)
}

// The purse is lighter by this much, and the shop is otherwise the same.
pub spec fn has_paid(after: Bakery, before: Bakery, amount: Int) -> Bool {
  after.purse == before.purse - amount and after == Bakery { ..before, purse: after.purse }
}
