// Takes the desk's place on Saturday, to follow the carts and report what everyone earned.
import browser
import ../drawing/procession { draw_close_up }
import ../drawing/shapes { keep_painted }
import ../drawing/street_scene { scene_width }
import ../play
import ../rules/deliveries { earnings_of }
import ../rules/game { Report }
import ../rules/rivals { Investment }
import ../rules/timetable { Run, current_run }
import ../rules/town { Shop }
import ../rules/weddings { last_week }
import ../saturday
import ./signing_reports { SigningNews }
import ./words { pounds, tier_count }

pub view WeddingDay(report: Report) {
  // The close view follows the player's cart, or a rival's if that stayed at home.
  live followed =
    Shop.all.filter_map(shop => current_run(saturday.runs, shop, saturday.minute)).first()

  <h2 class="day">"Saturday’s weddings"</h2>
  <div class="scroller stack">
    if @followed is some(run) { <CloseUp run={run}/> }
    <ul class="bill arrivals">
      for run in saturday.runs.sorted_by(listed => Int(listed.delivery.shop))
          key run.delivery.wedding.venue {
        <Arrival run={run}/>
      }
    </ul>
    if not saturday.are_carts_out {
      for (shop, investment) in report.investments key shop {
        <p class="news shop-{shop.name}">
          <b class="shop">{shop.label}</b> " {news(investment)}"
        </p>
      }
    }
    if play.game.has_signings_ahead() {
      <div id="signings" class="stack" aria-live="polite">
        if not saturday.are_carts_out { <SigningNews signings={report.signings}/> }
      </div>
    }
  </div>
  <footer>
    <p role="status">
      if saturday.are_carts_out {
        "The carts are out."
      } else {
        "You earned {pounds(earnings_of(:you, report.deliveries))}."
      }
    </p>
    // The second half of a double click on Skip ahead would otherwise close the report.
    <button
      autofocus
      class.primary={not saturday.are_carts_out}
      on.click={if event.click_count < 2 { move_on() }}
    >
      if saturday.are_carts_out {
        "Skip ahead"
      } else if play.game.week == last_week {
        "See the results"
      } else {
        "On to week {play.game.week + 1}"
      }
    </button>
  </footer>
}

fn move_on() {
  if saturday.are_carts_out { saturday.hurry_carts() } else { saturday.leave() }
}

view CloseUp(run: Run) {
  live street = run.spot_at(play.game.streets, saturday.minute)?.street

  task paint {
    restart on saturday.minute

    await next_draw()
    await keep_painted(document.element("canvas#close-up"), scene_width, pen => {
      draw_close_up(pen, play.game.streets, run, saturday.minute)
    })
  }

  <figure class="close-up">
    <canvas
      id="close-up"
      class="scene"
      width="720"
      height="420"
      role="img"
      aria-label="A cart with {tier_count(run.delivery.tiers)} aboard"
    ></canvas>
    <figcaption>
      if @street is some(street) {
        "{street.name}: {street.surface.name}, safe for {run.delivery.cart.carries(street.surface)}"
      } else {
        "Not a crumb out of place!"
      }
    </figcaption>
  </figure>
}

view Arrival(run: Run) {
  live has_arrived = saturday.minute >= run.arrives()

  <li class="shop-{run.delivery.shop.name}">
    <p>
      <b class="shop">{run.delivery.shop.label}</b>
      " · {tier_count(run.delivery.tiers)} to the {run.delivery.wedding.venue.label}"
    </p>
    if @has_arrived { <b>{pounds(run.delivery.earnings())}</b> } else { <small>"…"</small> }
  </li>
}

fn news(investment: Investment) -> Text {
  match investment {
    :pave(id) => "is paving {play.game.streets[id].name}, which you can use too."
    :buy(:springs) => "is fitting better springs."
    :buy(:driver) => "is hiring a steadier driver."
  }
}
