// Next week's weddings, which can be planned for but not booked.
import ../play
import ../rules/signings { best_cake, signer_at }
import ../rules/town { Shop }
import ../rules/weddings { Wedding }
import ../selection
import ./signing_forecast { SigningForecast }
import ./wedding_list { Heading, Ladder, NeedsUpgrade, Obstacles, Terms, Way }
import ./words { tier_count }

pub view Diary() {
  <p class="note ahead">
    <b>"Next week, week {play.game.week + 1}. "</b>
    "None can be booked yet. Each shows the tallest cake that you could bring today."
  </p>
  if play.game.has_signings_ahead() { <SigningForecast signings={play.next_signings}/> }
  <ul class="weddings diary" aria-label="Next week’s weddings">
    for wedding in play.next_weddings {
      is_open = selection.venue == wedding.venue
      signer = signer_at(wedding.venue, play.next_signings)
      <li
        class="shop-{(signer else Shop.you).name}"
        class.open={is_open}
        class.at-risk={signer is not none}
      >
        <Heading wedding={wedding} terms={terms_today(wedding, signer)} is_open={is_open}/>
        if is_open { <Prospects wedding={wedding}/> }
      </li>
    }
  </ul>
}

fn terms_today(wedding: Wedding, signer: Shop?) -> Terms {
  cake = best_cake(play.game.streets, play.game.you, wedding)
  Terms {
    tiers: cake?.tiers else 0,
    headline: cake.map(best => tier_count(best.tiers)),
    note: cake.map(best => "in {best.minutes} min") else "Out of reach",
    warning: signer.map(rival => "{rival.label} would sign"),
  }
}

// There are no fees here, since the rivals will have changed them by next week.
view Prospects(wedding: Wedding) {
  <div id="details" class="details" on.mount={Window.scroll_into_view("details")}>
    <Ladder wedding={wedding}/>
    match selection.advice {
      some(:ready(delivery)) => <Way delivery={delivery}/>
      some(:needs_paving(works)) => <Obstacles works={works}/>
      some(:needs_upgrade) => <NeedsUpgrade/>
      none => {}
    }
  </div>
}
