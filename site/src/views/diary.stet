// Next week's weddings, which can be planned for but not booked.
import ../play
import ../rules/signings { best_cake, signer_at }
import ../rules/town { Shop }
import ../rules/weddings { Wedding }
import ./signing_reports { SigningForecast }
import ./wedding_card { Journey, Ladder, Summary, WeddingCard }
import ./words { tier_count }

pub view Diary() {
  <p class="note ahead">
    <b>"Next week, week {play.game.week + 1}. "</b>
    "None can be booked yet. Each shows the tallest cake that you could bring today."
  </p>
  if play.game.has_signings_ahead() { <SigningForecast signings={play.next_signings}/> }
  <ul class="weddings diary" aria-label="Next week’s weddings">
    for wedding in play.next_weddings {
      signer = signer_at(wedding.venue, play.next_signings)
      <WeddingCard
        wedding={wedding}
        summary={summary_today(wedding, signer)}
        signer={signer}
        class.at-risk={signer is not none}
      >
        // There are no fees here, since the rivals will have changed them by next week.
        <Ladder wedding={wedding}/>
        <Journey/>
      </WeddingCard>
    }
  </ul>
}

fn summary_today(wedding: Wedding, signer: Shop?) -> Summary {
  cake = best_cake(play.game.streets, play.game.you, wedding)
  Summary {
    tiers: cake?.tiers else 0,
    headline: cake.map(best => tier_count(best.tiers)),
    note: cake.map(best => "in {best.minutes} min") else "Out of reach",
    warning: signer.map(rival => "{rival.label} would sign"),
  }
}
