// This week's weddings. The one that's open shows what each height of cake would earn.
import icons { Icon }
import ../play
import ../rules/carts { Tiers }
import ../rules/deliveries { Delivery }
import ../rules/forecasts { Forecast, forecast }
import ../rules/reach { Limit }
import ../rules/roadworks { Roadworks }
import ../rules/signings { best_cake }
import ../rules/town { Shop }
import ../rules/weddings { Contract, Wedding, grand_fee, last_week }
import ../selection
import ./words { cake_words, pounds, tier_count }

pub view WeddingList() {
  if play.game.week == 1 {
    <p class="note">
      <b>"Tall cakes pay, but cobbles topple them. "</b>
      "Open a wedding and pick a locked tier to see which street is in the way. "
      "Pave it, book two cakes, and deliver!"
    </p>
  }
  <ul class="weddings">
    for wedding in play.game.weddings {
      is_open = selection.venue == wedding.venue
      <li
        class="shop-{(wedding.contract?.rival else Shop.you).name}"
        class.open={is_open}
        class.booked={wedding.booking is not none}
        class.signed={wedding.contract is not none}
      >
        <Heading wedding={wedding} terms={terms_for(wedding)} is_open={is_open}/>
        if is_open {
          <div id="details" class="details" on.mount={Window.scroll_into_view("details")}>
            if wedding.contract is some(contract) {
              <Signed wedding={wedding} contract={contract}/>
            } else {
              <Details wedding={wedding}/>
            }
          </div>
        }
      </li>
    }
  </ul>
  if play.game.week < last_week {
    <p class="note countess">
      <Icon name={icons.crown}/>
      "In week {last_week}, the Countess offers up to {pounds(grand_fee)} for seven tiers at the Castle. "
      "So far you could bring {play.survey.you.at(:castle)}."
    </p>
  }
}

pub view Heading(wedding: Wedding, terms: Terms, is_open: Bool) {
  live request = "{wedding.venue.label}, wants {tier_count(wedding.wish)}"

  <button
    class="plain heading"
    aria-label="{wedding.couple}, {@request}, {terms.spoken()}"
    aria-expanded={is_open}
    on.click={
      if is_open { selection.close_wedding() } else { selection.open_wedding(wedding.venue) }
    }
  >
    <span class="cake" aria-hidden="true">
      for tier in reverse 0..wedding.wish {
        <span class.iced={tier < terms.tiers} style.width="{36 - 4 * tier}px"></span>
      }
    </span>
    <span class="who">
      <b>{wedding.couple}</b>
      <small>"{wedding.venue.label} · wants {wedding.wish}"</small>
      if terms.warning is some(warning) { <strong class="shop">{warning}</strong> }
    </span>
    <span class="best">
      if terms.headline is some(headline) { <b>{headline}</b> }
      <small>{terms.note}</small>
    </span>
  </button>
}

// A wedding's button shows these, and its label says them too.
pub data Terms { tiers: Limit, headline: Text?, note: Text, warning: Text? = none }

fn terms_for(wedding: Wedding) -> Terms {
  if wedding.contract is some(contract) {
    note = "signed {tier_count(contract.tiers)}"
    return Terms { tiers: contract.tiers, headline: contract.rival.label, note }
  }

  offer = play.survey.offer(:you, wedding)
  if wedding.booking is some(booking) {
    taller = if offer > booking.tiers { ", could be {offer}" } else { "" }
    return Terms {
      tiers: booking.tiers,
      headline: pounds(booking.fee),
      note: "Booked {booking.tiers}{taller}",
    }
  }

  tiers = Tiers.of(offer) else return Terms { tiers: 0, headline: none, note: "Out of reach" }
  Terms {
    tiers,
    headline: pounds(play.survey.fee(wedding, tiers)),
    note: "for {tier_count(tiers)}",
  }
}

fn Terms.spoken(self) -> Text {
  said = @headline.map(headline => "{headline} {@note}") else @note
  @warning.map(warning => "{said}, {warning}") else said
}

view Signed(wedding: Wedding, contract: Contract) {
  <p class="contract">
    "{contract.rival.label} has signed this wedding, and will bring {tier_count(contract.tiers)}. "
    "You can’t book it, whatever you improve."
  </p>
  if best_cake(play.game.streets, play.game.you, wedding) is some(cake) {
    <p class="competition">
      "Your own best today would be {cake_words(cake.tiers, cake.minutes)}."
    </p>
  }
}

view Details(wedding: Wedding) {
  <Ladder wedding={wedding} shows_fees/>
  <Competition wedding={wedding}/>
  match selection.advice {
    some(:ready(delivery)) => <Quote wedding={wedding} delivery={delivery}/>
    some(:needs_paving(works)) => <Obstacles works={works}/>
    some(:needs_upgrade) => <NeedsUpgrade/>
    none => {}
  }
  if wedding.booking is not none {
    <button on.click={play.make(:cancel(wedding.venue))}>"Cancel the booking"</button>
  }
}

pub view Ladder(wedding: Wedding, shows_fees: Bool = false) {
  live limit = play.survey.you.at(wedding.venue)

  <div class="ladder" role="group" aria-label="Height of the cake">
    for tiers in 1..=wedding.wish {
      if wedding.offer(tiers) == 0 { continue }
      is_locked = tiers > @limit
      fee: Text? = if shows_fees { pounds(forecast(play.game, wedding, tiers).fee) } else { none }
      offer = fee.map(shown => "{tier_count(tiers)}, {shown}") else tier_count(tiers)
      <button
        class.locked={is_locked}
        aria-label={offer + if is_locked { ", locked" } else { "" }}
        aria-pressed={tiers == selection.tiers}
        on.click={selection.consider(tiers)}
      >
        <b>
          "{tiers}"
          if is_locked { <Icon name={icons.lock}/> }
        </b>
        if fee is some(shown) { <small>{shown}</small> }
      </button>
    }
  </div>
}

view Competition(wedding: Wedding) {
  <p class="competition">
    area = wedding.venue.neighborhood
    if area.generosity > 100 and not wedding.is_grand {
      "Fees are {area.generosity - 100}% higher in {area.label}. "
    }
    {explain(forecast(play.game, wedding, selection.tiers))}
  </p>
}

fn explain(shown: Forecast) -> Text {
  match shown.reason {
    :agreed => "This fee is agreed, whatever the rivals do."
    :today(best) => match best.standing {
      :tallest => "No rival can match this cake, so it earns the full fee."
      :matched => "{best.rival.label} can match this cake, so the fee is a quarter less."
      :beaten => "{best.rival.label} can bring {tier_count(best.offer)}, so the fee is halved."
    }
    :after_paving(best) => "After the paving below, " + match best.standing {
      :tallest => "no rival could match this cake, so it would earn the full fee."
      :matched => "{best.rival.label} could match this cake, so the fee would be a quarter less."
      :beaten =>
        "{best.rival.label} could bring {tier_count(best.offer)}, so the fee would be halved."
    }
    :at_most => "Your cart needs improving first, "
      + "and {pounds(shown.fee)} is the most that this cake could earn, before any tip."
  }
}

pub view Way(delivery: Delivery) {
  live way = delivery.route.map(id => play.game.streets[id].name).join(" → ")

  <p class="route"><b>"{delivery.minutes} min"</b> " by {@way}"</p>
}

view Quote(wedding: Wedding, delivery: Delivery) {
  <Way delivery={delivery}/>
  <p class="earnings">
    "{pounds(delivery.fee)} fee + {pounds(delivery.tip())} tip for speed"
    if delivery.drivers_cut() > 0 { " − {pounds(delivery.drivers_cut())} for the driver" }
    " = " <b>{pounds(delivery.earnings())}</b>
  </p>
  if not play.game.has_room_for(wedding) {
    <p class="obstacles">"Your oven is full. Cancel another booking to take this one."</p>
  } else if wedding.booking?.tiers != delivery.tiers {
    <button class="primary" on.click={play.make(:book(wedding.venue, delivery.tiers))}>
      if wedding.booking is none { "Book " } else { "Change to " }
      {tier_count(delivery.tiers)}
    </button>
  } else {
    // This keeps the button's place, so that a double click doesn't land on Cancel.
    <p class="confirmed"><Icon name={icons.check}/>"Booked for Saturday"</p>
  }
}

pub view NeedsUpgrade() {
  <p class="obstacles">
    "Even a paved street is too rough for this cake. Your cart needs springs or a steadier driver."
  </p>
}

pub view Obstacles(works: Roadworks) {
  <div class="obstacles">
    <p>
      "Every route is too rough for {tier_count(selection.tiers)}. "
      "The cheapest cure, before any rival’s share, is {pounds(works.price)} of paving:"
    </p>
    for id in works.too_rough {
      <button class="small" on.click={selection.choose_street(id)}>
        {play.game.streets[id].name}
      </button>
    }
  </div>
}
