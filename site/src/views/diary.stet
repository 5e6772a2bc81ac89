// Next week's weddings, which can be planned for but not booked.
import ../play
import ../rules/signings { best_cake }
import ../rules/weddings { Wedding }
import ../selection
import ./wedding_list { Heading, Ladder, NeedsUpgrade, Obstacles, Terms, Way }
import ./words { tier_count }

pub view Diary() {
  <p class="note ahead">
    <b>"Next week, week {play.game.week + 1}. "</b>
    "None can be booked yet. Each shows the tallest cake that you could bring today."
  </p>
  <ul class="weddings diary" aria-label="Next week’s weddings">
    for wedding in play.next_weddings {
      is_open = selection.venue == wedding.venue
      <li class.open={is_open}>
        <Heading wedding={wedding} terms={terms_today(wedding)} is_open={is_open}/>
        if is_open { <Prospects wedding={wedding}/> }
      </li>
    }
  </ul>
}

fn terms_today(wedding: Wedding) -> Terms {
  cake = best_cake(play.game.streets, play.game.you, wedding)
    else return Terms { tiers: 0, headline: none, note: "Out of reach" }

  Terms { tiers: cake.tiers, headline: tier_count(cake.tiers), note: "in {cake.minutes} min" }
}

// There are no fees here, since the rivals will have changed them by next week.
view Prospects(wedding: Wedding) {
  <div id="details" class="details" on.mount={Window.scroll_into_view("details")}>
    <Ladder wedding={wedding}/>
    match selection.advice {
      some(:ready(delivery)) => <Way delivery={delivery}/>
      some(:needs_paving(works)) => <Obstacles works={works}/>
      some(:needs_upgrade) => <NeedsUpgrade/>
      none => {}
    }
  </div>
}
