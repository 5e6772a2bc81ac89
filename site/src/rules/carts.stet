// How tall a cake a cart can carry over each kind of street.

pub const most_tiers = 7

pub type Tiers = Int where 1 <= it <= most_tiers

// `tiers` is what a cart with no improvements can carry, and `pace` is in meters a minute.
pub table Surface | label: Str   | tiers: Tiers | pace: Int {
  rubble          | "Rubble"     | 1            | 55
  cobbles         | "Cobbles"    | 2            | 65
  brick           | "Brick"      | 3            | 75
  flagstones      | "Flagstones" | 4            | 85
  paved           | "Paved"      | 6            | 120
}

pub table Springs | label: Str     | extra_tiers: Int | price: Int {
  bare_axle       | "Bare axle"    | 0                | 0
  leaf            | "Leaf springs" | 1                | 1400
  coil            | "Coil springs" | 2                | 5000
}

// `cut` is the percentage of each fee that the driver keeps.
pub table Driver | label: Str          | extra_tiers: Int | price: Int | cut: Int {
  pip            | "Cousin Pip"        | 0                | 0          | 0
  marta          | "Careful Marta"     | 1                | 600        | 10
  anselm         | "Anselm the Serene" | 2                | 3000       | 20
}

pub fn Springs.next(self) -> Springs? { Springs.all.get(Int(self) + 1) }

pub fn Driver.next(self) -> Driver? { Driver.all.get(Int(self) + 1) }

pub type Upgrade = springs | driver

pub data Cart { springs: Springs = :bare_axle, driver: Driver = :pip }

pub fn Cart.extra_tiers(self) -> Int { @springs.extra_tiers + @driver.extra_tiers }

// The tallest cake that survives this surface.
pub fn Cart.carries(self, surface: Surface) -> Tiers {
  min(surface.tiers + @extra_tiers(), most_tiers)
}

claim every cart: Cart {
  every surface: Surface { cart.carries(:paved) >= cart.carries(surface) }
}

// The improved cart and the price of the improvement, or none if that part is already the best.
pub fn Cart.upgraded(self, upgrade: Upgrade) -> (Cart, Int)? {
  claim if result is some((cart, price)) { cart.extra_tiers() == @extra_tiers() + 1 and price > 0 }

  match upgrade {
    :springs => @springs.next().map(springs => (Cart { ..self, springs }, springs.price))
    :driver => @driver.next().map(driver => (Cart { ..self, driver }, driver.price))
  }
}
