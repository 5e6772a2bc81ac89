// An estimate for paving the chosen street: who gains by it, and who pays.
import widgets/toasts
import ../play
import ../rules/paving { gains, paving_price }
import ../rules/advice { best_streets }
import ../rules/diary { signings_after_paving }
import ../rules/game { Refusal }
import ../rules/history { Move }
import ../rules/signings { Signing }
import ../rules/town { Shop }
import ../selection
import ./favors { FavorsOwed, Reply, PavingTerms }
import ./signing_reports { SigningForecast }
import ./words { pounds, tier_count }

pub view PavingOffice() {
  live ids =
    List.filled_by(play.game.streets.size, id => id).sorted_by(id => play.game.streets[id].name)
  live chosen = selection.street.map(id => "{id}") else ""

  <div class="stack">
    <select
      id="street"
      aria-label="Street"
      value={@chosen}
      on.change={selection.choose_street(value.to_int())}
    >
      <option value="">"Choose a street, here or on the map"</option>
      for id in @ids {
        street = play.game.streets[id]
        <option value="{id}">"{street.name} ({street.surface.name})"</option>
      }
    </select>
    <FavorsOwed/>
    if selection.street is some(id) { <StreetCard id={id}/> } else { <Suggestions/> }
  </div>
}

view Suggestions() {
  live best = best_streets(play.game)

  <p>
    "Paving is permanent, and anyone may drive on it. "
    "A rival who gains by it will pay up to a third of the bill, or half as a favor."
  </p>
  <h2>"The surveyor suggests"</h2>
  if @best.is_empty() { <p>"No one street would extend your reach just now."</p> }
  <ul class="suggestions">
    for (id, gained) in @best key id {
      name = play.game.streets[id].name
      <li>
        <button aria-label="{name}, {gain_words(gained)}" on.click={selection.choose_street(id)}>
          <b>{name}</b>
          <small>{gain_words(gained)}</small>
        </button>
      </li>
    }
  </ul>
}

view StreetCard(id: Int) {
  live street = play.game.streets[id]
  live cart = play.game.you.cart

  <div class="sheet">
    <h2>{@street.name}</h2>
    <small>"{@street.from.label} to {@street.to.label}, {@street.meters} m"</small>
    if @street.surface == :paved {
      <p>
        "This street is paved, and your cart can carry {tier_count(@cart.carries(:paved))} along it."
      </p>
    } else {
      <p>
        "Your cart can carry {tier_count(@cart.carries(@street.surface))} over its "
        "{@street.surface.name}, or {@cart.carries(:paved)} once it’s paved."
      </p>
      <Estimate key={id} id={id}/>
    }
  </div>
  <button class="link" on.click={selection.choose_street(none)}>
    "See the surveyor’s suggestions"
  </button>
}

view Estimate(id: Int) {
  live refusal: Refusal? = if selection.asked is some(rival) {
    play.game.refusal(id, rival)
  } else {
    none
  }

  live partner: Shop? = if @refusal is none { selection.asked } else { none }
  live bill = play.game.bill(id, partner: @partner)
  live shortfall = @bill.you - play.game.you.purse
  live signings: List<Signing>? = if play.game.has_signings_ahead() {
    signings_after_paving(play.game, id, partner: @partner)
  } else {
    none
  }

  <ul class="bill">
    <li><b>"The whole bill"</b><b>{pounds(paving_price(play.game.streets[id]))}</b></li>
    <Share id={id} shop={:bruno} amount={@bill.bruno}/>
    <Share id={id} shop={:odile} amount={@bill.odile}/>
    <Share id={id} shop={:you} amount={@bill.you}/>
  </ul>
  if not play.game.debtors.is_empty() { <PavingTerms/> }

  // A screen reader reads all of this out whenever the terms change.
  <div class="outcome" role="status">
    if selection.asked is some(rival) { <Reply id={id} rival={rival} refusal={@refusal}/> }
    <p class="sr-only">
      "Bruno would pay {pounds(@bill.bruno)}, Odile {pounds(@bill.odile)} and you {pounds(@bill.you)}"
      if @shortfall > 0 { ", which is {pounds(@shortfall)} more than you have." } else { "." }
    </p>
    if @signings is some(signings) { <SigningForecast signings={signings} is_after_paving/> }
  </div>
  <button
    class="primary"
    aria-describedby={if @signings is none { none } else { "forecast" }}
    disabled={@shortfall > 0}
    on.click={order_paving(id, @partner)}
  >
    "Pave it for {pounds(@bill.you)}"
  </button>
  if @shortfall > 0 { <small>"You need {pounds(@shortfall)} more."</small> }
}

view Share(id: Int, shop: Shop, amount: Int) {
  live gained = gains(play.game.streets, id, play.game.bakery(shop)).size

  <li class="shop-{shop.name}">
    <span><b class="shop">{shop.label}</b><small>{gain_words(@gained)}</small></span>
    <b>{pounds(amount)}</b>
  </li>
}

fn gain_words(venues: Int) -> Text {
  if venues == 0 {
    "No gain in reach"
  } else {
    "Taller cakes at {venues.with_noun("venue", "venues")}"
  }
}

fn order_paving(id: Int, partner: Shop?) {
  move: Move = if partner is some(rival) { :go_halves(id, rival) } else { :pave(id) }
  if not play.make(move) { return }
  favor = partner.map(rival => " {rival.label}’s favor is used.") else ""
  toasts.show("{play.game.streets[id].name} is paved.{favor}", kind: :success, duration: 3s)
  selection.return_to_wedding()
}
