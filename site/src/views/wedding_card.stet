// A wedding's card, and what it opens to show, in both this week's list and the diary.
import icons { Icon }
import ../play
import ../rules/deliveries { Delivery }
import ../rules/forecasts { forecast }
import ../rules/reach { Limit }
import ../rules/roadworks { Roadworks }
import ../rules/town { Shop }
import ../rules/weddings { Wedding }
import ../selection
import ./words { pounds, tier_count }

// What a wedding's button shows, and its label says too. `tiers` of its little cake are iced.
pub data Summary { tiers: Limit, headline: Text?, note: Text, warning: Text? = none }

fn Summary.spoken(self) -> Text {
  said = @headline.map(headline => "{headline} {@note}") else @note
  @warning.map(warning => "{said}, {warning}") else said
}

// The card takes the color of any rival who has signed, or would. Its children show while it's
// open.
pub view WeddingCard(wedding: Wedding, summary: Summary, signer: Shop?, children: view(), ...li) {
  live is_open = selection.venue == wedding.venue

  <li class="shop-{(signer else Shop.you).name}" class.open={@is_open} ...>
    <Heading wedding={wedding} summary={summary} is_open={@is_open}/>
    if @is_open {
      <div id="details" class="details" on.mount={Window.scroll_into_view("details")}>
        children()
      </div>
    }
  </li>
}

view Heading(wedding: Wedding, summary: Summary, is_open: Bool) {
  live request = "{wedding.venue.label}, wants {tier_count(wedding.wish)}"

  <button
    class="plain heading"
    aria-label="{wedding.couple}, {@request}, {summary.spoken()}"
    aria-expanded={is_open}
    on.click={
      if is_open { selection.close_wedding() } else { selection.open_wedding(wedding.venue) }
    }
  >
    <span class="cake" aria-hidden="true">
      for tier in reverse 0..wedding.wish {
        <span class.iced={tier < summary.tiers} style.width="{36 - 4 * tier}px"></span>
      }
    </span>
    <span class="who">
      <b>{wedding.couple}</b>
      <small>"{wedding.venue.label} · wants {wedding.wish}"</small>
      if summary.warning is some(warning) { <strong class="shop">{warning}</strong> }
    </span>
    <span class="best">
      if summary.headline is some(headline) { <b>{headline}</b> }
      <small>{summary.note}</small>
    </span>
  </button>
}

// A button for each height that the couple would take.
pub view Ladder(wedding: Wedding, shows_fees: Bool = false) {
  live limit = play.survey.you.at(wedding.venue)

  <div class="ladder" role="group" aria-label="Height of the cake">
    for tiers in 1..=wedding.wish {
      if wedding.offer(tiers) == 0 { continue }
      is_locked = tiers > @limit
      fee: Text? = if shows_fees { pounds(forecast(play.game, wedding, tiers).fee) } else { none }
      offer = fee.map(shown => "{tier_count(tiers)}, {shown}") else tier_count(tiers)
      <button
        class.locked={is_locked}
        aria-label={offer + if is_locked { ", locked" } else { "" }}
        aria-pressed={tiers == selection.tiers}
        on.click={selection.consider(tiers)}
      >
        <b>
          "{tiers}"
          if is_locked { <Icon name={icons.lock}/> }
        </b>
        if fee is some(shown) { <small>{shown}</small> }
      </button>
    }
  </div>
}

// The chosen height's route, followed by `when_ready`, or else what's in its way.
pub view Journey(when_ready: view(Delivery)) {
  match selection.advice {
    some(:ready(delivery)) => {
      <Way delivery={delivery}/>
      when_ready(delivery)
    }
    some(:needs_paving(works)) => <Obstacles works={works}/>
    some(:needs_upgrade) => <NeedsUpgrade/>
    none => {}
  }
}

view Way(delivery: Delivery) {
  live way = delivery.route.map(id => play.game.streets[id].name).join(" → ")

  <p class="route"><b>"{delivery.minutes} min"</b> " by {@way}"</p>
}

view Obstacles(works: Roadworks) {
  <div class="obstacles">
    <p>
      "Every route is too rough for {tier_count(selection.tiers)}. "
      "The cheapest cure, before any rival’s share, is {pounds(works.price)} of paving:"
    </p>
    for id in works.too_rough {
      <button class="small" on.click={selection.choose_street(id)}>
        {play.game.streets[id].name}
      </button>
    }
  </div>
}

view NeedsUpgrade() {
  <p class="obstacles">
    "Even a paved street is too rough for this cake. Your cart needs springs or a steadier driver."
  </p>
}
