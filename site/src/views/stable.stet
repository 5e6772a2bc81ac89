// The player's cart, and the springs and drivers that can be had for it.
import browser
import ../drawing/cart_picture { Ride }
import ../drawing/shapes { keep_painted }
import ../drawing/street_scene { draw_street_scene, scene_width }
import ../play
import ../rules/carts { Cart, Surface, Upgrade }
import ./words { pounds, tier_count }

pub view Stable() {
  live cart = play.game.you.cart

  <div class="stack">
    <CartPortrait tiers={@cart.carries(:cobbles)} surface={:cobbles}/>
    for upgrade in Upgrade.all { <Offer cart={@cart} upgrade={upgrade}/> }
    <small>
      "Each step adds a tier on every street, up to seven. Unlike paving, it helps only you."
    </small>
  </div>
}

pub view CartPortrait(tiers: Int, surface: Surface) {
  live ride = Ride { shop: :you, cart: play.game.you.cart, tiers, surface }

  <canvas
    class="scene"
    key={@ride.cart.extra_tiers()}
    width="720"
    height="420"
    role="img"
    aria-label="Your cart, with {tier_count(tiers)} aboard"
    on.mount={await keep_painted(element, scene_width, pen => draw_street_scene(pen, @ride))}
  ></canvas>
}

view Offer(cart: Cart, upgrade: Upgrade) {
  <div class="sheet {upgrade.name}">
    <h2>
      if upgrade == :springs { "Springs" } else { "Driver" }
    </h2>
    <p>"Now: {describe(cart, upgrade)}"</p>
    if cart.upgraded(upgrade) is some((better, price)) {
      <p>"Next: " <b>{describe(better, upgrade)}</b></p>
      // The second half of a double click would otherwise buy the next step as well.
      <button
        class="primary"
        disabled={price > play.game.you.purse}
        on.click={if event.click_count < 2 { play.make(:buy(upgrade)) }}
      >
        if upgrade == :springs { "Fit" } else { "Hire" }
        " for {pounds(price)}"
      </button>
    } else {
      <small>"There’s none better in town."</small>
    }
  </div>
}

fn describe(cart: Cart, upgrade: Upgrade) -> Text {
  match upgrade {
    :springs => cart.springs.label
    :driver if cart.driver.cut == 0 => "{cart.driver.label}, who works for crumbs"
    :driver => "{cart.driver.label}, who keeps {cart.driver.cut}% of each fee"
  }
}
