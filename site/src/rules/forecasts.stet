// The fee that's shown for each height of cake, within reach or not, and the reason given for it.
import ./advice { advise }
import ./bakeries { Pounds }
import ./carts { Tiers }
import ./game { Game }
import ./paving { is_as_smooth, paving_never_reduces_reach, with_all_paved }
import ./quotes { Survey }
import ./reach { Limit }
import ./roadworks { Roadworks }
import ./town { Shop }
import ./weddings { Booking, Standing, Wedding, standing }

// The rival with the taller offer, and how the player's cake stands against it.
pub data Rivalry { rival: Shop, offer: Limit, standing: Standing }

// A cake that needs a better cart has no streets to go by, so its fee is only an upper bound.
pub type Reason = agreed | today(Rivalry) | after_paving(Rivalry) | at_most

pub data Forecast { fee: Pounds, reason: Reason }

pub fn forecast(game: Game, wedding: Wedding, tiers: Tiers) -> Forecast {
  claim if game.survey().quote(wedding, tiers) is some(booking) {
    result.fee == booking.fee and result.reason is :agreed | :today(_)
  }

  claim if result.reason == :agreed { wedding.booking == Booking { tiers, fee: result.fee } }
  claim if result.reason is :today(best) {
    explains(best, result.fee, game.survey(), wedding, tiers)
  }

  advice = advise(game, wedding, tiers)

  // Paving is public, so the streets that let this cake through may let a rival's through too.
  survey = match advice {
    :needs_paving(works) => game.survey_over(with_all_paved(game.streets, works.too_rough))
    :ready(_) | :needs_upgrade => game.survey()
  }

  reason: Reason = match advice {
    _ if wedding.booking?.tiers == tiers => :agreed
    :ready(_) => :today(rivalry_in(survey, wedding, tiers))
    :needs_paving(_) => :after_paving(rivalry_in(survey, wedding, tiers))
    :needs_upgrade => :at_most
  }

  Forecast { fee: survey.fee(wedding, tiers), reason }
}

fn rivalry_in(survey: Survey, wedding: Wedding, tiers: Tiers) -> Rivalry {
  rival = survey.challenger(wedding)
  offer = survey.offer(rival, wedding)
  Rivalry { rival, offer, standing: standing(tiers, offer) }
}

// What's said of the rivals is true of their reach, and takes just that much off the full fee.
pub spec fn explains(
  best: Rivalry,
  fee: Pounds,
  survey: Survey,
  wedding: Wedding,
  tiers: Tiers,
) -> Bool {
  full_fee = wedding.full_fee(tiers)
  best.rival != :you
    and best.offer == survey.offer(best.rival, wedding)
    and best.offer == max(survey.offer(:bruno, wedding), survey.offer(:odile, wedding))
    and match best.standing {
      :tallest => best.offer < tiers and fee == full_fee
      :matched => best.offer == tiers and fee == full_fee * 3 / 4
      :beaten => best.offer > tiers and fee == full_fee / 2
    }
}

// The game after the player has paved these streets in turn, or none if one of them is refused.
// `partners` has the rival for each street where one goes halves. Only the claim below uses this,
// but a spec function couldn't call `Game.pave`.
pub fn paved_in_turn(game: Game, order: [Int], partners: Map<Int, Shop>) -> Game? {
  claim if result is some(later) {
    later.streets == with_all_paved(game.streets, order)
      and every shop: Shop { later.bakery(shop).cart == game.bakery(shop).cart }
  }

  var later = copy game
  for id in order {
    if not later.pave(id, partner: partners.get(id)) { return none }
  }

  later
}

// A player who paves just the advised streets, in any order and on any terms, is quoted the fee
// that was shown.
pub proof fn advice_earns_the_forecast(
  game: Game,
  wedding: Wedding,
  tiers: Tiers,
  works: Roadworks,
  order: [Int],
  partners: Map<Int, Shop>,
  later: Game,
) {
  require wedding.offer(tiers) == tiers and advise(game, wedding, tiers) == :needs_paving(works)
  require every id: Int { order.has(id) == works.too_rough.has(id) }
  require paved_in_turn(game, order, partners) == later

  spec shown = forecast(game, wedding, tiers)
  claim later.survey().quote(wedding, tiers) == Booking { tiers, fee: shown.fee }
  claim if wedding.booking?.tiers != tiers {
    shown.reason is :after_paving(best)
      and explains(best, shown.fee, later.survey(), wedding, tiers)
  }

  prove later.streets == with_all_paved(game.streets, works.too_rough)
}

// No paving, and no cart that the player could buy, earns more than a fee that's called the most,
// apart from the tip.
pub proof fn nothing_earns_more(game: Game, wedding: Wedding, tiers: Tiers, later: Game) {
  require forecast(game, wedding, tiers).reason == :at_most
  require is_as_smooth(later.streets, game.streets)
  require later.bruno.cart == game.bruno.cart and later.odile.cart == game.odile.cart
  claim if later.survey().quote(wedding, tiers) is some(booking) {
    booking.fee <= forecast(game, wedding, tiers).fee
  }

  claim if advise(later, wedding, tiers) is :ready(delivery) {
    delivery.earnings() - delivery.tip() <= forecast(game, wedding, tiers).fee
  }

  paving_never_reduces_reach(later.streets, game.streets, game.bruno, wedding.venue)
  paving_never_reduces_reach(later.streets, game.streets, game.odile, wedding.venue)
}
