// One season's game, and the rules that hold after every move. Only this module can change a Game,
// so the moves are in its parts, under game/. The parts share these imports.
import ./bakeries { Bakery, Pounds, cakes_a_week, can_afford, has_bought, has_paid }
import ./carts { Tiers, Upgrade }
import ./deliveries { Delivery, deliver, earnings_of, is_well_driven, pay_due }
import ./paving {
  extends_reach, gains, half_price, is_as_smooth, paving_price, rival_share, stays_possible,
  with_all_paved, with_paved,
}
import ./quotes { Survey }
import ./reach { Limit, is_possible }
import ./rivals { Investment, invest, is_accounted_for, streets_after }
import ./signings { Signing, choose_signing, is_fair }
import ./streets { Street, lay_streets }
import ./town { Address, Shop }
import ./weddings { Contract, Wedding, Week, announce, have_own_venues, last_week, would_take }

part game/booking, game/bills, game/spending, game/cakes, game/week_end, game/contracts

const starting_purse = 350

// In a cutthroat season, the rivals sign weddings before the player can book any.
pub type Kind = friendly | cutthroat

pub type Game {
  pub readonly seed: Int,
  pub readonly kind: Kind,
  pub readonly order: Order,
  pub readonly week: Week = 1,
  pub readonly is_over: Bool = false,
  pub readonly streets: List<Street>,
  pub readonly weddings: List<Wedding> = [],
  pub readonly delivered: List<Delivery> = [],
  pub readonly you: Bakery = Bakery { shop: :you, purse: starting_purse },
  pub readonly bruno: Bakery = Bakery { shop: :bruno, purse: starting_purse },
  pub readonly odile: Bakery = Bakery { shop: :odile, purse: starting_purse },

  // The rivals who still owe the player a favor.
  pub readonly debtors: List<Shop> = [:bruno, :odile],
}
  claim not @debtors.has(:you)
  claim @you.shop == :you and @bruno.shop == :bruno and @odile.shop == :odile
  claim @weddings.count(wedding => wedding.booking is not none) <= cakes_a_week
  claim have_own_venues(@weddings)
  claim every wedding in @weddings {
    if wedding.booking is some(booking) { would_take(wedding, booking.tiers) }
  }
  // A shop's takings are just the pay for the cakes that it has delivered.
  claim every bakery in [@you, @bruno, @odile] {
    bakery.takings == pay_due(bakery.shop, @delivered)
  }
  // Whatever happens after a cake is booked, there's still a way to get it there whole.
  claim can_honor(@weddings, @streets, @you)
  // The same goes for a cake that a rival has signed for.
  claim every wedding in @weddings { is_sound_contract(wedding, @streets, @bruno, @odile) }
  claim contracts_of(:bruno, @weddings) <= 1 and contracts_of(:odile, @weddings) <= 1
  claim @kind == :cutthroat or every wedding in @weddings { wedding.contract is none }
  // This covers any kind of move that's added later, too.
  claim every method { takes_nothing_away(self, old self) }
  // A favor that's been used never comes back.
  claim every method {
    every rival in @debtors { (old @debtors).has(rival) }
  }

// No street gets rougher, no cart gets worse, and nobody's takings fall.
pub spec fn takes_nothing_away(after: Game, before: Game) -> Bool {
  is_as_smooth(after.streets, before.streets) and every shop: Shop {
    (now, was) = (after.bakery(shop), before.bakery(shop))
    now.cart.extra_tiers() >= was.cart.extra_tiers() and now.takings >= was.takings
  }
}

// So no move, yours or a rival's, lowers any shop's limit at any address.
pub proof fn no_limit_ever_falls(after: Game, before: Game, shop: Shop, end: Address) {
  require takes_nothing_away(after, before)
  claim after.survey().of(shop).at(end) >= before.survey().of(shop).at(end)

  limit = before.survey().of(shop).at(end)
  if limit > 0 {
    stays_possible(after.streets, before.streets, before.bakery(shop).trip(limit, end))
    prove is_possible(after.streets, after.bakery(shop).trip(limit, end))
  }
}

pub spec fn can_honor(weddings: [Wedding], streets: [Street], bakery: Bakery) -> Bool {
  every wedding in weddings {
    if wedding.booking is some(booking) {
      is_possible(streets, bakery.trip(booking.tiers, wedding.venue))
    }
  }
}

// If a rival has signed the wedding, the player hasn't booked it, the couple would take the cake,
// and it can arrive.
pub spec fn is_sound_contract(
  wedding: Wedding,
  streets: [Street],
  bruno: Bakery,
  odile: Bakery,
) -> Bool {
  if wedding.contract is some(contract) {
    rival = if contract.rival == :bruno { bruno } else { odile }
    contract.rival != :you
      and wedding.booking is none
      and would_take(wedding, contract.tiers)
      and is_possible(streets, rival.trip(contract.tiers, wedding.venue))
  }
}

pub spec fn contracts_of(shop: Shop, weddings: [Wedding]) -> Int {
  weddings.count(wedding => wedding.contract?.rival == shop)
}

// The defaults are those of a first visit. Only the replay of an older save passes another order.
pub fn Game.new(seed: Int, kind: Kind = :friendly, order: Order = :one_at_a_time) -> Game {
  claim result.order == order
  claim result.debtors.has(:bruno) and result.debtors.has(:odile)

  Game { seed, kind, order, streets: lay_streets(seed), weddings: announce(seed, 1) }
}

pub fn Game.bakery(self, shop: Shop) -> Bakery {
  claim result.shop == shop

  match shop {
    :you => @you
    :bruno => @bruno
    :odile => @odile
  }
}

pub fn Game.survey(self) -> Survey {
  // The map and the quotes both go by this, so each shop's limits have to be that shop's own.
  claim every shop: Shop {
    every end: Address {
      every tiers: Tiers {
        (tiers <= result.of(shop).at(end)) == is_possible(@streets, @bakery(shop).trip(tiers, end))
      }
    }
  }

  @survey_over(@streets)
}

// What each shop's reach would be, with today's carts, if these were the streets.
pub fn Game.survey_over(self, streets: [Street]) -> Survey {
  Survey { you: @you.reach(streets), bruno: @bruno.reach(streets), odile: @odile.reach(streets) }
}
