// One season's game, and everything that the player can do in it.
import ./bakeries { Bakery, Pounds, cakes_a_week, can_afford, has_bought, has_paid }
import ./carts { Tiers, Upgrade }
import ./deliveries { Delivery, deliver, earnings_of, is_well_driven, pay_due }
import ./paving {
  extends_reach, gains, half_price, is_as_smooth, paving_price, rival_share, stays_possible,
  with_all_paved, with_paved,
}
import ./quotes { Survey }
import ./reach { Limit, Reach, is_possible }
import ./rivals { Investment, invest, is_accounted_for, streets_after }
import ./signings { Signing, choose_signing, is_fair }
import ./streets { Street, lay_streets }
import ./town { Address, Shop }
import ./weddings { Contract, Wedding, Week, announce, have_own_venues, last_week, would_take }

part game/cakes

const starting_purse = 350

// In a cutthroat season, the rivals sign weddings before the player can book any.
pub type Kind = friendly | cutthroat

pub type Game {
  pub readonly seed: Int,
  pub readonly kind: Kind = :friendly,
  pub readonly order: Order = :one_at_a_time,
  pub readonly week: Week = 1,
  pub readonly is_over: Bool = false,
  pub readonly streets: List<Street>,
  pub readonly weddings: List<Wedding> = [],
  pub readonly delivered: List<Delivery> = [],
  pub readonly you: Bakery = Bakery { shop: :you, purse: starting_purse },
  pub readonly bruno: Bakery = Bakery { shop: :bruno, purse: starting_purse },
  pub readonly odile: Bakery = Bakery { shop: :odile, purse: starting_purse },

  // The rivals who still owe the player a favor.
  pub readonly debtors: List<Shop> = [:bruno, :odile],
}
  claim not @debtors.has(:you)
  claim @you.shop == :you and @bruno.shop == :bruno and @odile.shop == :odile
  claim @weddings.count(wedding => wedding.booking is not none) <= cakes_a_week
  claim have_own_venues(@weddings)
  claim every wedding in @weddings {
    if wedding.booking is some(booking) { would_take(wedding, booking.tiers) }
  }
  // A shop's takings are just the pay for the cakes that it has delivered.
  claim every bakery in [@you, @bruno, @odile] {
    bakery.takings == pay_due(bakery.shop, @delivered)
  }
  // Whatever happens after a cake is booked, there's still a way to get it there whole.
  claim can_honor(@weddings, @streets, @you)
  // The same goes for a cake that a rival has signed for.
  claim every wedding in @weddings { is_sound_contract(wedding, @streets, @bruno, @odile) }
  claim contracts_of(:bruno, @weddings) <= 1 and contracts_of(:odile, @weddings) <= 1
  claim @kind == :cutthroat or every wedding in @weddings { wedding.contract is none }
  // This covers any kind of move that's added later, too.
  claim every method { takes_nothing_away(self, old self) }
  // A favor that's been used never comes back.
  claim every method {
    every rival in @debtors { (old @debtors).has(rival) }
  }

// No street gets rougher, no cart gets worse, and nobody's takings fall.
pub spec fn takes_nothing_away(after: Game, before: Game) -> Bool {
  is_as_smooth(after.streets, before.streets) and every shop: Shop {
    (now, was) = (after.bakery(shop), before.bakery(shop))
    now.cart.extra_tiers() >= was.cart.extra_tiers() and now.takings >= was.takings
  }
}

pub spec fn can_honor(weddings: [Wedding], streets: [Street], bakery: Bakery) -> Bool {
  every wedding in weddings {
    if wedding.booking is some(booking) {
      is_possible(streets, bakery.trip(booking.tiers, wedding.venue))
    }
  }
}

// If a rival has signed the wedding, the player hasn't booked it, the couple would take the cake,
// and it can arrive.
pub spec fn is_sound_contract(
  wedding: Wedding,
  streets: [Street],
  bruno: Bakery,
  odile: Bakery,
) -> Bool {
  if wedding.contract is some(contract) {
    rival = if contract.rival == :bruno { bruno } else { odile }
    contract.rival != :you
      and wedding.booking is none
      and would_take(wedding, contract.tiers)
      and is_possible(streets, rival.trip(contract.tiers, wedding.venue))
  }
}

pub spec fn contracts_of(shop: Shop, weddings: [Wedding]) -> Int {
  weddings.count(wedding => wedding.contract?.rival == shop)
}

pub fn Game.new(seed: Int, kind: Kind = :friendly, order: Order = :one_at_a_time) -> Game {
  claim result.order == order
  claim result.debtors.has(:bruno) and result.debtors.has(:odile)

  Game { seed, kind, order, streets: lay_streets(seed), weddings: announce(seed, 1) }
}

pub fn Game.bakery(self, shop: Shop) -> Bakery {
  claim result.shop == shop

  match shop {
    :you => @you
    :bruno => @bruno
    :odile => @odile
  }
}

pub fn Game.survey(self) -> Survey {
  // The map and the quotes both go by this, so each shop's limits have to be that shop's own.
  claim every shop: Shop {
    every end: Address {
      every tiers: Tiers {
        (tiers <= result.of(shop).at(end)) == is_possible(@streets, @bakery(shop).trip(tiers, end))
      }
    }
  }

  @survey_over(@streets)
}

// What each shop's reach would be, with today's carts, if these were the streets.
pub fn Game.survey_over(self, streets: [Street]) -> Survey {
  Survey { you: @you.reach(streets), bruno: @bruno.reach(streets), odile: @odile.reach(streets) }
}

// Whether the rivals get to sign when this week ends.
pub fn Game.has_signings_ahead(self) -> Bool { @kind == :cutthroat and @week < last_week }

pub fn Game.cakes_booked(self) -> Int { @weddings.count(wedding => wedding.booking is not none) }

// A wedding that's already booked can change its cake, even when the oven is full.
pub fn Game.has_room_for(self, wedding: Wedding) -> Bool {
  wedding.booking is not none or @cakes_booked() < cakes_a_week
}

pub fn Game.book(edit self, venue: Address, tiers: Tiers) -> Bool {
  claim result or identical(self, old self)
  claim if result {
    any wedding in @weddings { wedding.venue == venue and wedding.booking?.tiers == tiers }
  }

  claim result == can_book(old self, venue, tiers)
  claim if result { is_booked_as_quoted(self, old self, venue, tiers) }

  at = @weddings.find_where(wedding => wedding.venue == venue) else return false
  booking = @survey().quote(@weddings[at], tiers) else return false
  if @weddings[at].contract is not none or not @has_room_for(@weddings[at]) { return false }
  @weddings[at].booking = booking
  true
}

pub spec fn can_book(game: Game, venue: Address, tiers: Tiers) -> Bool {
  any wedding in game.weddings {
    wedding.venue == venue
      and wedding.contract is none
      and game.survey().quote(wedding, tiers) is not none
      and (wedding.booking is not none or game.cakes_booked() < 2)
  }
}

// The wedding at this venue gets the booking that was quoted for it, and nothing else changes.
pub spec fn is_booked_as_quoted(after: Game, before: Game, venue: Address, tiers: Tiers) -> Bool {
  differs_in_one_booking(after, before, venue) and every at, wedding in before.weddings {
    if wedding.venue == venue {
      after.weddings[at].booking == before.survey().quote(wedding, tiers)
    }
  }
}

pub fn Game.cancel(edit self, venue: Address) -> Bool {
  claim result == can_cancel(old self, venue)
  claim if result { is_canceled(self, old self, venue) } else { identical(self, old self) }

  at = @weddings.find_where(wedding => wedding.venue == venue) else return false
  @weddings[at].booking.take() is not none
}

pub spec fn can_cancel(game: Game, venue: Address) -> Bool {
  any wedding in game.weddings { wedding.venue == venue and wedding.booking is not none }
}

pub spec fn is_canceled(after: Game, before: Game, venue: Address) -> Bool {
  differs_in_one_booking(after, before, venue) and not can_cancel(after, venue)
}

// Apart from the booking at this venue, everything is the same, including the other booking.
pub spec fn differs_in_one_booking(after: Game, before: Game, venue: Address) -> Bool {
  identical(after, Game { ..before, weddings: after.weddings })
    and after.weddings.size == before.weddings.size
    and every at, was in before.weddings {
      now = after.weddings[at]
      now == if was.venue == venue { Wedding { ..was, booking: now.booking } } else { was }
    }
}

pub type Refusal = owes_nothing | gains_nothing | too_dear

// Why this rival won't go halves on the street. It's none if they will.
pub fn Game.refusal(self, id: Int, rival: Shop) -> Refusal? {
  require 0 <= id < @streets.size
  claim (result is none) == would_go_halves(self, id, rival)
  claim if result == :owes_nothing { not @debtors.has(rival) }
  claim if result == :gains_nothing { not extends_reach(@streets, id, @bakery(rival)) }
  claim if result == :too_dear { @bakery(rival).purse < half_price(@streets[id]) }

  if not @debtors.has(rival) { return :owes_nothing }

  // Not even a favor makes a rival pay for paving that's no use to them.
  if gains(@streets, id, @bakery(rival)).is_empty() { return :gains_nothing }
  if @bakery(rival).purse < half_price(@streets[id]) { return :too_dear }
  none
}

pub spec fn would_go_halves(game: Game, id: Int, rival: Shop) -> Bool {
  game.streets.get(id) is some(street)
    and game.debtors.has(rival)
    and extends_reach(game.streets, id, game.bakery(rival))
    and paving_price(street) / 2 <= game.bakery(rival).purse
}

// The street is a real one, and its terms are the usual ones or have been agreed to.
pub spec fn are_open_terms(game: Game, id: Int, partner: Shop?) -> Bool {
  0 <= id < game.streets.size and if partner is some(rival) { would_go_halves(game, id, rival) }
}

pub data Bill { you: Pounds, bruno: Pounds, odile: Pounds }

// The partner is the rival who goes halves. With none, the bill is on the usual terms.
pub fn Game.bill(self, id: Int, partner: Shop? = none) -> Bill {
  require 0 <= id < @streets.size
  require if partner is some(rival) { @refusal(id, rival) is none }
  claim result.you + result.bruno + result.odile == paving_price(@streets[id])
  claim if result.bruno > 0 { extends_reach(@streets, id, @bruno) }
  claim if result.odile > 0 { extends_reach(@streets, id, @odile) }
  claim result.bruno <= @bruno.purse and result.odile <= @odile.purse

  // Calling in a favor never costs the player more than the usual terms would.
  claim result.you
    <= paving_price(@streets[id])
      - rival_share(@streets, id, @bruno)
      - rival_share(@streets, id, @odile)

  spec half = paving_price(@streets[id]) / 2
  claim result.bruno == if partner == :bruno { half } else { rival_share(@streets, id, @bruno) }
  claim result.odile == if partner == :odile { half } else { rival_share(@streets, id, @odile) }

  (bruno, odile) = (@part_of(@bruno, id, partner), @part_of(@odile, id, partner))
  Bill { you: paving_price(@streets[id]) - bruno - odile, bruno, odile }
}

fn Game.part_of(self, rival: Bakery, id: Int, partner: Shop?) -> Pounds {
  if partner == rival.shop { half_price(@streets[id]) } else { rival_share(@streets, id, rival) }
}

pub fn Game.pave(edit self, id: Int, partner: Shop? = none) -> Bool {
  claim result or identical(self, old self)
  claim @weddings == old @weddings
  claim if @bruno.purse != old @bruno.purse { extends_reach(old @streets, id, old @bruno) }
  claim if @odile.purse != old @odile.purse { extends_reach(old @streets, id, old @odile) }
  claim if result {
    @streets == with_paved(old @streets, id)
      and @you.purse + @bruno.purse + @odile.purse + paving_price((old @streets)[id])
        == old (@you.purse + @bruno.purse + @odile.purse)
  }

  // A rival pays over a third of the bill only by being rid of their favor.
  claim every rival in [Shop.bruno, :odile] {
    paid = (old self).bakery(rival).purse - @bakery(rival).purse
    if result and 3 * paid > paving_price((old @streets)[id]) {
      (old @debtors).has(rival) and not @debtors.has(rival)
    }
  }

  claim result == can_pave(old self, id, partner)
  claim if result { is_paved_as_billed(self, old self, id, partner) }

  if not 0 <= id < @streets.size or @streets[id].surface == :paved { return false }
  if partner is some(rival) and @refusal(id, rival) is not none { return false }
  bill = @bill(id, partner: partner)
  if bill.you > @you.purse { return false }

  proof still_honored(@weddings, with_paved(@streets, id), @streets, @you)
  @you.purse -= bill.you
  @bruno.purse -= bill.bruno
  @odile.purse -= bill.odile
  @streets = with_paved(@streets, id)
  @debtors.retain(rival => rival != partner)
  true
}

pub spec fn can_pave(game: Game, id: Int, partner: Shop?) -> Bool {
  are_open_terms(game, id, partner)
    and game.streets[id].surface != :paved
    and game.bill(id, partner: partner).you <= game.you.purse
}

// The street is paved, each shop pays its part of the bill, any partner's favor is used, and
// nothing else changes.
pub spec fn is_paved_as_billed(after: Game, before: Game, id: Int, partner: Shop?) -> Bool {
  if not are_open_terms(before, id, partner) { return false }
  (streets, you, bruno, odile) = (after.streets, after.you, after.bruno, after.odile)
  bill = before.bill(id, partner: partner)
  identical(after, Game { ..before, streets, you, bruno, odile, debtors: after.debtors })
    and streets == with_paved(before.streets, id)
    and has_paid(you, before.you, bill.you)
    and has_paid(bruno, before.bruno, bill.bruno)
    and has_paid(odile, before.odile, bill.odile)
    and every shop: Shop {
      after.debtors.has(shop) == (before.debtors.has(shop) and shop != partner)
    }
}

pub fn Game.buy(edit self, upgrade: Upgrade) -> Bool {
  claim result or identical(self, old self)
  claim @weddings == old @weddings
  claim result == can_afford(old @you, upgrade)
  claim if result { is_upgraded(self, old self, upgrade) }

  @you.buy(upgrade)
}

// An upgrade is for the player alone.
pub spec fn is_upgraded(after: Game, before: Game, upgrade: Upgrade) -> Bool {
  has_bought(after.you, before.you, upgrade) and identical(after, Game { ..before, you: after.you })
}

pub data Report {
  deliveries: List<Delivery>,
  investments: List<(Shop, Investment)> = [],
  signings: List<Signing> = [],
}

pub fn Game.end_week(edit self) -> Report {
  claim every wedding in old @weddings { is_kept(wedding, result.deliveries) }
  claim every delivery in result.deliveries {
    is_well_driven(delivery, old @streets, (old self).bakery(delivery.shop))
  }

  claim are_all_wanted(result.deliveries, old @weddings)
  claim passes_nobody_over(result.deliveries, old self)
  claim is_as_smooth(@streets, old @streets)
  claim is_all_as_reported(self, old self, result)
  claim is_a_week_later(self, old self)

  var report = @settle_week()
  if @kind == :friendly or @is_over { return report }

  // The rival who has taken less signs first.
  (first, second) = if @odile.takings < @bruno.takings {
    (Shop.odile, Shop.bruno)
  } else {
    (Shop.bruno, Shop.odile)
  }

  if @sign(first) is some(signing) { report.signings.push(signing) }
  if @sign(second) is some(signing) { report.signings.push(signing) }
  report
}

// Delivers the cakes, pays for them, lets the rivals invest, and announces next week's weddings.
fn Game.settle_week(edit self) -> Report {
  claim are_the_weeks_cakes(result.deliveries, old self) and result.signings == []
  claim is_settled_as_reported(self, old self, result) and is_a_week_later(self, old self)
  claim every wedding in @weddings { wedding.contract is none }

  var report = Report { deliveries: @deliveries() }
  @weddings = []
  @delivered.extend(report.deliveries)
  @you.earn(earnings_of(:you, report.deliveries))
  @bruno.earn(earnings_of(:bruno, report.deliveries))
  @odile.earn(earnings_of(:odile, report.deliveries))
  if @week == last_week {
    @is_over = true
    return report
  }

  if invest(edit @streets, edit @bruno) is some(made) { report.investments.push((:bruno, made)) }
  if invest(edit @streets, edit @odile) is some(made) { report.investments.push((:odile, made)) }
  @week += 1
  @weddings = announce(@seed, @week)
  report
}

fn Game.sign(edit self, rival: Shop) -> Signing? {
  proved require rival != :you and @kind == :cutthroat and contracts_of(rival, @weddings) == 0
  proved require every wedding in @weddings { wedding.booking is none }
  claim is_signed_as_reported(self, old self, rival, result)

  signing = try choose_signing(@streets, @bakery(rival), @you, @weddings)
  theirs = signing.theirs
  at = @weddings.find(theirs.wedding) else never
  spec paved = with_all_paved(@streets, signing.paved)
  proof still_sound(@weddings, paved, @streets, @bruno, @odile)
  prove is_possible(paved, @bakery(rival).trip(theirs.tiers, theirs.wedding.venue))
  @weddings[at].contract = Contract { rival, tiers: theirs.tiers, fee: theirs.fee }
  @streets = with_all_paved(@streets, signing.paved)
  if rival == :bruno { @bruno.purse -= signing.bill } else { @odile.purse -= signing.bill }
  signing
}

// The week is settled, and then each rival has one turn to sign, the one with lower takings first.
// Nothing is signed in a friendly season, or once the season is over.
pub spec fn is_all_as_reported(after: Game, before: Game, report: Report) -> Bool {
  if after.kind == :friendly or after.is_over {
    return report.signings == [] and is_settled_as_reported(after, before, report)
  }

  any settled: Game {
    is_settled_as_reported(settled, before, report)
      and (every wedding in settled.weddings { wedding.contract is none })
      and are_signed_in_turn(after, settled, report.signings)
  }
}

pub spec fn are_signed_in_turn(after: Game, before: Game, signings: [Signing]) -> Bool {
  first: Shop = if before.bruno.takings <= before.odile.takings { :bruno } else { :odile }
  second: Shop = if first == :bruno { :odile } else { :bruno }
  (firsts, seconds) = (signing_of(first, signings), signing_of(second, signings))
  signings.size == Int(firsts is not none) + Int(seconds is not none) and any between: Game {
    is_signed_as_reported(between, before, first, firsts)
      and is_signed_as_reported(after, between, second, seconds)
  }
}

pub spec fn signing_of(rival: Shop, signings: [Signing]) -> Signing? {
  signings.first_where(signing => signing.theirs.shop == rival)
}

// The signing is fair, the rival alone pays for its paving, its wedding gets just that contract,
// and nothing else changes.
pub spec fn is_signed_as_reported(after: Game, before: Game, rival: Shop, made: Signing?) -> Bool {
  signing = made else return identical(after, before)
  (streets, weddings, bruno, odile) = (after.streets, after.weddings, after.bruno, after.odile)
  contract = Contract { rival, tiers: signing.theirs.tiers, fee: signing.theirs.fee }
  identical(after, Game { ..before, streets, weddings, bruno, odile })
    and is_fair(signing, before.streets, before.bakery(rival), before.you)
    and streets == with_all_paved(before.streets, signing.paved)
    and has_paid(bruno, before.bruno, if rival == :bruno { signing.bill } else { 0 })
    and has_paid(odile, before.odile, if rival == :odile { signing.bill } else { 0 })
    and before.weddings.has(signing.theirs.wedding)
    and weddings.size == before.weddings.size
    and every at, was in before.weddings {
      weddings[at] == if was == signing.theirs.wedding { Wedding { ..was, contract } } else { was }
    }
}

// The report tells all that happened to the money, the carts and the streets, before any signing.
// Bruno invests first, so Odile's paving has to gain her something that his didn't.
pub spec fn is_settled_as_reported(after: Game, before: Game, report: Report) -> Bool {
  made = report.deliveries
  (brunos, odiles) = (investment_of(:bruno, report), investment_of(:odile, report))
  between = streets_after(before.streets, brunos)
  after.delivered == before.delivered + made
    and report.investments.size == Int(brunos is not none) + Int(odiles is not none)
    and is_accounted_for(after.you, before.you, pay_due(:you, made), none, before.streets)
    and is_accounted_for(after.bruno, before.bruno, pay_due(:bruno, made), brunos, before.streets)
    and is_accounted_for(after.odile, before.odile, pay_due(:odile, made), odiles, between)
    and after.streets == streets_after(between, odiles)
}

pub spec fn investment_of(shop: Shop, report: Report) -> Investment? {
  (_, investment) = try report.investments.first_where(((investor, _)) => investor == shop)
  investment
}

// The season ends after its twelfth week, and no booking is carried over to be paid for again.
pub spec fn is_a_week_later(after: Game, before: Game) -> Bool {
  after.seed == before.seed
    and after.kind == before.kind
    and after.order == before.order
    and after.debtors == before.debtors
    and after.week == min(before.week + 1, 12)
    and after.is_over == (before.is_over or before.week == 12)
    and every wedding in after.weddings { wedding.booking is none }
}

// So no move, yours or a rival's, lowers any shop's limit at any address.
pub proof fn no_limit_ever_falls(after: Game, before: Game, shop: Shop, end: Address) {
  require takes_nothing_away(after, before)
  claim after.survey().of(shop).at(end) >= before.survey().of(shop).at(end)

  limit = before.survey().of(shop).at(end)
  if limit > 0 {
    stays_possible(after.streets, before.streets, before.bakery(shop).trip(limit, end))
    prove is_possible(after.streets, after.bakery(shop).trip(limit, end))
  }
}

proof fn still_honored(weddings: [Wedding], after: [Street], before: [Street], bakery: Bakery) {
  require can_honor(weddings, before, bakery) and is_as_smooth(after, before)
  claim can_honor(weddings, after, bakery)

  prove every wedding in weddings {
    if wedding.booking is some(booking) {
      is_possible(after, bakery.trip(booking.tiers, wedding.venue))
    }
  } by {
    if wedding.booking is some(booking) {
      stays_possible(after, before, bakery.trip(booking.tiers, wedding.venue))
    }
  }
}

proof fn still_sound(
  weddings: [Wedding],
  after: [Street],
  before: [Street],
  bruno: Bakery,
  odile: Bakery,
) {
  require is_as_smooth(after, before)
  require every wedding in weddings { is_sound_contract(wedding, before, bruno, odile) }
  claim every wedding in weddings { is_sound_contract(wedding, after, bruno, odile) }

  prove every wedding in weddings { is_sound_contract(wedding, after, bruno, odile) } by {
    if wedding.contract is some(contract) {
      // The contract may be either rival's.
      stays_possible(after, before, bruno.trip(contract.tiers, wedding.venue))
      stays_possible(after, before, odile.trip(contract.tiers, wedding.venue))
    }
  }
}
