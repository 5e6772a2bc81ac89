// One season's game, and everything that the player can do in it.
import ./bakeries { Bakery, Pounds }
import ./carts { Tiers, Upgrade }
import ./paving {
  extends_reach, is_as_smooth, paving_price, rival_share, stays_possible, with_paved,
}
import ./quotes { Survey }
import ./reach { is_possible }
import ./streets { Street, lay_streets }
import ./town { Address, Shop }
import ./weddings { Wedding, Week, announce }

// The player's oven bakes this many tiers a week.
pub const oven_tiers = 12
const starting_purse = 350

pub type Game {
  pub readonly seed: Int,
  pub readonly week: Week = 1,
  pub readonly streets: List<Street>,
  pub readonly weddings: List<Wedding> = [],
  pub readonly you: Bakery = Bakery { shop: :you, purse: starting_purse },
  pub readonly bruno: Bakery = Bakery { shop: :bruno, purse: starting_purse },
  pub readonly odile: Bakery = Bakery { shop: :odile, purse: starting_purse },
}
  // Whatever happens after a cake is booked, there's still a way to get it there whole.
  claim can_honor(@weddings, @streets, @you)

pub spec fn can_honor(weddings: [Wedding], streets: [Street], bakery: Bakery) -> Bool {
  every wedding in weddings {
    if wedding.booking is some(booking) {
      is_possible(streets, bakery.trip(booking.tiers, wedding.venue))
    }
  }
}

pub fn Game.new(seed: Int) -> Game {
  var game = Game { seed, streets: lay_streets(seed) }
  game.announce_weddings()
  game
}

// If the rivals would win every wedding, the last couple settles for what the player can bring.
// So there's always some way to earn.
fn Game.announce_weddings(edit self) {
  survey = @survey()
  var weddings = announce(@seed, @week)
  if not weddings.any(wedding => survey.can_win(wedding)) and weddings.pop() is some(last) {
    wish = Tiers.of(survey.you.at(last.venue)) else panic("a venue has no street to it")
    weddings.push(Wedding { ..last, wish })
  }

  @weddings = weddings
}

pub fn Game.bakery(self, shop: Shop) -> Bakery {
  match shop {
    :you => @you
    :bruno => @bruno
    :odile => @odile
  }
}

pub fn Game.survey(self) -> Survey {
  Survey { you: @you.reach(@streets), bruno: @bruno.reach(@streets), odile: @odile.reach(@streets) }
}

pub fn Game.tiers_booked(self) -> Int { @weddings.sum(wedding => wedding.booking?.tiers else 0) }

// A new booking replaces the wedding's old one, so that one's tiers count as free.
pub fn Game.oven_room(self, wedding: Wedding) -> Int {
  oven_tiers - @tiers_booked() + (wedding.booking?.tiers else 0)
}

pub fn Game.book(edit self, venue: Address, tiers: Tiers) -> Bool {
  claim result or identical(self, old self)

  at = @weddings.find_where(wedding => wedding.venue == venue) else return false
  booking = @survey().quote(@weddings[at], tiers) else return false
  if tiers > @oven_room(@weddings[at]) { return false }
  @weddings[at].booking = booking
  true
}

pub fn Game.cancel(edit self, venue: Address) -> Bool {
  at = @weddings.find_where(wedding => wedding.venue == venue) else return false
  @weddings[at].booking.take() is not none
}

pub data Bill { you: Pounds, bruno: Pounds, odile: Pounds }

pub fn Game.bill(self, id: Int) -> Bill {
  require 0 <= id < @streets.size

  (bruno, odile) = (rival_share(@streets, id, @bruno), rival_share(@streets, id, @odile))
  Bill { you: paving_price(@streets[id]) - bruno - odile, bruno, odile }
}

pub fn Game.pave(edit self, id: Int) -> Bool {
  claim result or identical(self, old self)
  claim if @bruno.purse != old @bruno.purse { extends_reach(old @streets, id, old @bruno) }
  claim if @odile.purse != old @odile.purse { extends_reach(old @streets, id, old @odile) }
  claim if result {
    @streets == with_paved(old @streets, id)
      and @you.purse + @bruno.purse + @odile.purse + paving_price((old @streets)[id])
        == old (@you.purse + @bruno.purse + @odile.purse)
  }

  if not 0 <= id < @streets.size or @streets[id].surface == :paved { return false }
  bill = @bill(id)
  if bill.you > @you.purse { return false }

  proof still_honored(@weddings, with_paved(@streets, id), @streets, @you, @you)
  @you.purse -= bill.you
  @bruno.purse -= bill.bruno
  @odile.purse -= bill.odile
  @streets = with_paved(@streets, id)
  true
}

pub fn Game.buy(edit self, upgrade: Upgrade) -> Bool {
  claim result or identical(self, old self)

  is_bought = @you.buy(upgrade)
  proof still_honored(@weddings, @streets, @streets, @you, old @you)
  is_bought
}

proof fn still_honored(
  weddings: [Wedding],
  after: [Street],
  before: [Street],
  now: Bakery,
  was: Bakery,
) {
  require can_honor(weddings, before, was) and is_as_smooth(after, before)
  require now.shop == was.shop and now.cart.extra_tiers() >= was.cart.extra_tiers()
  claim can_honor(weddings, after, now)

  prove every wedding in weddings {
    if wedding.booking is some(booking) {
      is_possible(after, now.trip(booking.tiers, wedding.venue))
    }
  } by {
    if wedding.booking is some(booking) {
      stays_possible(after, before, was.trip(booking.tiers, wedding.venue), now.cart)
    }
  }
}
