// The fee that's shown for each height of cake, within reach or not, and the reason given for it.
import ./bakeries { Pounds }
import ./carts { Tiers }
import ./game { Game }
import ./quotes { Survey }
import ./reach { Limit }
import ./town { Shop }
import ./weddings { Standing, Wedding, standing }

// The rival with the taller offer, and how the player's cake stands against it.
pub data Rivalry { rival: Shop, offer: Limit, standing: Standing }

pub type Reason = agreed | today(Rivalry)

pub data Forecast { fee: Pounds, reason: Reason }

pub fn forecast(game: Game, wedding: Wedding, tiers: Tiers) -> Forecast {
  survey = game.survey()
  fee = survey.fee(wedding, tiers)
  if wedding.booking?.tiers == tiers { return Forecast { fee, reason: :agreed } }
  Forecast { fee, reason: :today(rivalry_in(survey, wedding, tiers)) }
}

fn rivalry_in(survey: Survey, wedding: Wedding, tiers: Tiers) -> Rivalry {
  rival = survey.challenger(wedding)
  offer = survey.offer(rival, wedding)
  Rivalry { rival, offer, standing: standing(tiers, offer) }
}
