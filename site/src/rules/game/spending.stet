// The player's two ways to spend: paving a street, and upgrading the cart.
part of game

pub fn Game.pave(edit self, id: Int, partner: Shop? = none) -> Bool {
  claim result == can_pave(old self, id, partner)
  claim if result { is_paved_as_billed(self, old self, id, partner) }
  claim result or identical(self, old self)

  // Rivals contribute only when the paving extends their reach.
  claim if @bruno.purse != old @bruno.purse { extends_reach(old @streets, id, old @bruno) }
  claim if @odile.purse != old @odile.purse { extends_reach(old @streets, id, old @odile) }

  // A rival pays over a third of the bill only by being rid of their favor.
  claim every rival in [Shop.bruno, :odile] {
    paid = (old self).bakery(rival).purse - @bakery(rival).purse
    if result and 3 * paid > paving_price((old @streets)[id]) {
      (old @debtors).has(rival) and not @debtors.has(rival)
    }
  }

  if not 0 <= id < @streets.size or @streets[id].surface == :paved { return false }
  if partner is some(rival) and @refusal(id, rival) is not none { return false }
  bill = @bill(id, partner: partner)
  if bill.you > @you.purse { return false }

  proof still_honored(@weddings, with_paved(@streets, id), @streets, @you)
  @you.purse -= bill.you
  @bruno.purse -= bill.bruno
  @odile.purse -= bill.odile
  @streets = with_paved(@streets, id)
  @debtors.retain(rival => rival != partner)
  true
}

pub spec fn can_pave(game: Game, id: Int, partner: Shop?) -> Bool {
  are_open_terms(game, id, partner)
    and game.streets[id].surface != :paved
    and game.bill(id, partner: partner).you <= game.you.purse
}

// The street is paved, each shop pays its part of the bill, any partner's favor is used, and
// nothing else changes.
pub spec fn is_paved_as_billed(after: Game, before: Game, id: Int, partner: Shop?) -> Bool {
  if not are_open_terms(before, id, partner) { return false }
  (streets, you, bruno, odile) = (after.streets, after.you, after.bruno, after.odile)
  bill = before.bill(id, partner: partner)
  identical(after, Game { ..before, streets, you, bruno, odile, debtors: after.debtors })
    and streets == with_paved(before.streets, id)
    and has_paid(you, before.you, bill.you)
    and has_paid(bruno, before.bruno, bill.bruno)
    and has_paid(odile, before.odile, bill.odile)
    and every shop: Shop {
      after.debtors.has(shop) == (before.debtors.has(shop) and shop != partner)
    }
}

proof fn still_honored(weddings: [Wedding], after: [Street], before: [Street], bakery: Bakery) {
  require can_honor(weddings, before, bakery) and is_as_smooth(after, before)
  claim can_honor(weddings, after, bakery)

  prove every wedding in weddings {
    if wedding.booking is some(booking) {
      is_possible(after, bakery.trip(booking.tiers, wedding.venue))
    }
  } by {
    if wedding.booking is some(booking) {
      stays_possible(after, before, bakery.trip(booking.tiers, wedding.venue))
    }
  }
}

pub fn Game.buy(edit self, upgrade: Upgrade) -> Bool {
  claim result == can_afford(old @you, upgrade)
  claim if result { is_upgraded(self, old self, upgrade) }
  claim result or identical(self, old self)

  @you.buy(upgrade)
}

// An upgrade is for the player alone.
pub spec fn is_upgraded(after: Game, before: Game, upgrade: Upgrade) -> Bool {
  has_bought(after.you, before.you, upgrade) and identical(after, Game { ..before, you: after.you })
}
