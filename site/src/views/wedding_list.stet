// This week's weddings. The one that's open shows what each height of cake would earn.
import icons { Icon }
import ../play
import ../rules/carts { Tiers }
import ../rules/deliveries { Delivery }
import ../rules/forecasts { Forecast, forecast }
import ../rules/signings { best_cake }
import ../rules/weddings { Contract, Wedding, grand_fee, last_week }
import ../selection
import ./wedding_card { Journey, Ladder, Summary, WeddingCard }
import ./words { cake_words, pounds, tier_count }

pub view WeddingList() {
  if play.game.week == 1 {
    <p class="note">
      <b>"Tall cakes pay, but cobbles topple them. "</b>
      "Open a wedding and pick a locked tier to see which street is in the way. "
      "Pave it, book two cakes, and deliver!"
    </p>
  }
  <ul class="weddings">
    for wedding in play.game.weddings {
      <WeddingCard
        wedding={wedding}
        summary={summary_of(wedding)}
        signer={wedding.contract?.rival}
        class.booked={wedding.booking is not none}
        class.signed={wedding.contract is not none}
      >
        if wedding.contract is some(contract) {
          <Signed wedding={wedding} contract={contract}/>
        } else {
          <Details wedding={wedding}/>
        }
      </WeddingCard>
    }
  </ul>
  if play.game.week < last_week {
    <p class="note countess">
      <Icon name={icons.crown}/>
      "In week {last_week}, the Countess offers up to {pounds(grand_fee)} for seven tiers at the Castle. "
      "So far you could bring {play.survey.you.at(:castle)}."
    </p>
  }
}

fn summary_of(wedding: Wedding) -> Summary {
  if wedding.contract is some(contract) {
    note = "signed {tier_count(contract.tiers)}"
    return Summary { tiers: contract.tiers, headline: contract.rival.label, note }
  }

  offer = play.survey.offer(:you, wedding)
  if wedding.booking is some(booking) {
    taller = if offer > booking.tiers { ", could be {offer}" } else { "" }
    return Summary {
      tiers: booking.tiers,
      headline: pounds(booking.fee),
      note: "Booked {booking.tiers}{taller}",
    }
  }

  tiers = Tiers.of(offer) else return Summary { tiers: 0, headline: none, note: "Out of reach" }
  Summary {
    tiers,
    headline: pounds(play.survey.fee(wedding, tiers)),
    note: "for {tier_count(tiers)}",
  }
}

view Signed(wedding: Wedding, contract: Contract) {
  <p class="contract">
    "{contract.rival.label} has signed this wedding, and will bring {tier_count(contract.tiers)}. "
    "You can’t book it, whatever you improve."
  </p>
  if best_cake(play.game.streets, play.game.you, wedding) is some(cake) {
    <p class="competition">
      "Your own best today would be {cake_words(cake.tiers, cake.minutes)}."
    </p>
  }
}

view Details(wedding: Wedding) {
  <Ladder wedding={wedding} shows_fees/>
  <Competition wedding={wedding}/>
  <Journey>
    view when_ready(delivery) { <Quote wedding={wedding} delivery={delivery}/> }
  </Journey>
  if wedding.booking is not none {
    <button on.click={play.make(:cancel(wedding.venue))}>"Cancel the booking"</button>
  }
}

view Competition(wedding: Wedding) {
  <p class="competition">
    area = wedding.venue.neighborhood
    if area.generosity > 100 and not wedding.is_grand {
      "Fees are {area.generosity - 100}% higher in {area.label}. "
    }
    {explain(forecast(play.game, wedding, selection.tiers))}
  </p>
}

fn explain(shown: Forecast) -> Text {
  match shown.reason {
    :agreed => "This fee is agreed, whatever the rivals do."
    :today(best) => match best.standing {
      :tallest => "No rival can match this cake, so it earns the full fee."
      :matched => "{best.rival.label} can match this cake, so the fee is a quarter less."
      :beaten => "{best.rival.label} can bring {tier_count(best.offer)}, so the fee is halved."
    }
    :after_paving(best) => "After the paving below, " + match best.standing {
      :tallest => "no rival could match this cake, so it would earn the full fee."
      :matched => "{best.rival.label} could match this cake, so the fee would be a quarter less."
      :beaten =>
        "{best.rival.label} could bring {tier_count(best.offer)}, so the fee would be halved."
    }
    :at_most => "Your cart needs improving first, "
      + "and {pounds(shown.fee)} is the most that this cake could earn, before any tip."
  }
}

view Quote(wedding: Wedding, delivery: Delivery) {
  <p class="earnings">
    "{pounds(delivery.fee)} fee + {pounds(delivery.tip())} tip for speed"
    if delivery.drivers_cut() > 0 { " − {pounds(delivery.drivers_cut())} for the driver" }
    " = " <b>{pounds(delivery.earnings())}</b>
  </p>
  if not play.game.has_room_for(wedding) {
    <p class="obstacles">"Your oven is full. Cancel another booking to take this one."</p>
  } else if wedding.booking?.tiers != delivery.tiers {
    <button class="primary" on.click={play.make(:book(wedding.venue, delivery.tiers))}>
      if wedding.booking is none { "Book " } else { "Change to " }
      {tier_count(delivery.tiers)}
    </button>
  } else {
    // This keeps the button's place, so that a double click doesn't land on Cancel.
    <p class="confirmed"><Icon name={icons.check}/>"Booked for Saturday"</p>
  }
}
