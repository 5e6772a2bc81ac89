// The fee that's shown for each height of cake, within reach or not, and the reason given for it.
import ./advice { Roadworks, advise }
import ./bakeries { Pounds }
import ./carts { Tiers }
import ./game { Game }
import ./paving { with_all_paved }
import ./quotes { Survey }
import ./reach { Limit }
import ./town { Shop }
import ./weddings { Booking, Standing, Wedding, standing }

// The rival with the taller offer, and how the player's cake stands against it.
pub data Rivalry { rival: Shop, offer: Limit, standing: Standing }

// A cake that needs a better cart has no streets to go by, so its fee is only an upper bound.
pub type Reason = agreed | today(Rivalry) | after_paving(Rivalry) | at_most

pub data Forecast { fee: Pounds, reason: Reason }

pub fn forecast(game: Game, wedding: Wedding, tiers: Tiers) -> Forecast {
  advice = advise(game, wedding, tiers)

  // Paving is public, so the streets that let this cake through may let a rival's through too.
  survey = match advice {
    :needs_paving(works) => game.survey_over(with_all_paved(game.streets, works.too_rough))
    :ready(_) | :needs_upgrade => game.survey()
  }

  reason: Reason = match advice {
    :ready(_) if wedding.booking?.tiers == tiers => :agreed
    :ready(_) => :today(rivalry_in(survey, wedding, tiers))
    :needs_paving(_) => :after_paving(rivalry_in(survey, wedding, tiers))
    :needs_upgrade => :at_most
  }

  Forecast { fee: survey.fee(wedding, tiers), reason }
}

fn rivalry_in(survey: Survey, wedding: Wedding, tiers: Tiers) -> Rivalry {
  rival = survey.challenger(wedding)
  offer = survey.offer(rival, wedding)
  Rivalry { rival, offer, standing: standing(tiers, offer) }
}

// The game after the player has paved these streets in turn, or none if one of them is refused.
pub fn paved_in_turn(game: Game, order: [Int]) -> Game? {
  claim if result is some(later) {
    later.streets == with_all_paved(game.streets, order) and have_same_carts(later, game)
  }

  var later = copy game
  for done, id in order {
    invariant later.streets == with_all_paved(game.streets, order[..done])
    invariant have_same_carts(later, game)

    if not later.pave(id) { return none }
  }

  later
}

pub spec fn have_same_carts(a: Game, b: Game) -> Bool {
  a.you.cart == b.you.cart and a.bruno.cart == b.bruno.cart and a.odile.cart == b.odile.cart
}

// A player who paves just the advised streets, in any order, is quoted the fee that was shown.
pub proof fn advice_earns_the_forecast(
  game: Game,
  wedding: Wedding,
  tiers: Tiers,
  works: Roadworks,
  order: [Int],
  later: Game,
) {
  require wedding.offer(tiers) == tiers and advise(game, wedding, tiers) == :needs_paving(works)
  require every id: Int { order.has(id) == works.too_rough.has(id) }
  require paved_in_turn(game, order) == later

  spec shown = forecast(game, wedding, tiers)
  claim later.survey().quote(wedding, tiers) == Booking { tiers, fee: shown.fee }

  prove later.streets == with_all_paved(game.streets, works.too_rough)
}
