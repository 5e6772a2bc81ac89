// How a rival spends its money between one week and the next.
import ./bakeries { Bakery }
import ./carts { Upgrade }
import ./paving { extends_reach, gains, is_as_smooth, paving_price, with_paved }
import ./streets { Street }

// A rival keeps this much back, to share in the player's paving.
pub const reserve = 100

// A rival paves a street alone only if that helps at this many venues.
const least_gain = 4

pub type Investment = pave(street: Int) | buy(Upgrade)

// Makes at most one investment, and says what it was.
pub fn invest(edit streets: List<Street>, edit rival: Bakery) -> Investment? {
  claim is_as_smooth(streets, old streets) and rival.shop == old rival.shop
  claim if result is some(:pave(id)) {
    extends_reach(old streets, id, old rival) and streets == with_paved(old streets, id)
  } else {
    streets == old streets
  }

  claim is_accounted_for(rival, old rival, 0, result, old streets)

  investment = try choose_investment(streets, rival)
  match investment {
    :buy(upgrade) => _ = rival.buy(upgrade)
    :pave(id) => {
      rival.purse -= paving_price(streets[id])
      streets = with_paved(streets, id)
    }
  }

  investment
}

// The shop has got its pay, and has spent only the price of this investment, if there is one. If
// that's paving, it extends the shop's own reach over these streets.
pub spec fn is_accounted_for(
  after: Bakery,
  before: Bakery,
  pay: Int,
  investment: Investment?,
  streets: [Street],
) -> Bool {
  spent = before.purse + pay - after.purse
  after.takings == before.takings + pay and match investment {
    none => spent == 0 and after.cart == before.cart
    some(:buy(upgrade)) =>
      before.cart.upgraded(upgrade) is some((cart, price)) and spent == price and after.cart == cart
    some(:pave(id)) => extends_reach(streets, id, before)
      and spent == paving_price(streets[id])
      and after.cart == before.cart
  }
}

pub spec fn streets_after(streets: [Street], investment: Investment?) -> [Street] {
  if investment is some(:pave(id)) and streets.get(id) is some(street) {
    return streets.with_item_at(id, Street { ..street, surface: :paved })
  }

  streets
}

// An upgrade comes first, since it helps nobody else.
fn choose_investment(streets: [Street], rival: Bakery) -> Investment? {
  claim if result is some(:pave(id)) {
    extends_reach(streets, id, rival) and paving_price(streets[id]) <= rival.purse
  }

  budget = rival.purse - reserve
  for upgrade in Upgrade.all {
    if rival.cart.upgraded(upgrade) is some((_, price)) and price <= budget { return :buy(upgrade) }
  }

  var best: Investment? = none, most_gained = least_gain - 1
  for id, street in streets {
    invariant most_gained >= 0

    // Only a street that the rival gains by, and can pay for, is ever the best so far.
    invariant if best is some(:pave(chosen)) {
      extends_reach(streets, chosen, rival) and paving_price(streets[chosen]) <= budget
    }

    if paving_price(street) > budget { continue }
    gained = gains(streets, id, rival).size
    if gained > most_gained { (best, most_gained) = (:pave(id), gained) }
  }

  best
}
