// Says who would sign what, in the diary and on a street's estimate, and who did, on Saturday.
import ../play
import ../rules/signings { Signing, signer_at }
import ../rules/town { rivals }
import ./words { cake_words, pounds, street_names, tier_count }

// A line for each rival, which begins with their name. Those who sign come first, in their turn.
view RivalLines(signings: [Signing], signs: view(Signing), no_signing: Str, is_news: Bool = false) {
  signers = signings.map(signing => signing.theirs.shop)

  for at, rival in signers + rivals.filter(other => not signers.has(other)) key rival {
    <p class="shop-{rival.name}" class.news={is_news} class.signing={is_news}>
      <b class="shop">{rival.label}</b>
      if signings.get(at) is some(signing) { signs(signing) } else { " {no_signing}" }
    </p>
  }
}

// With `is_after_paving`, these are told as changes to the signings that the diary has now.
pub view SigningForecast(signings: [Signing], is_after_paving: Bool = false) {
  <div id="forecast" class="forecast">
    <h3>
      if is_after_paving { "If you pave this, and then deliver" } else { "If you delivered now" }
    </h3>
    <RivalLines signings={signings} no_signing="would sign nothing.">
      view signs(signing) {
        (rival, wedding) = (signing.theirs.shop, signing.theirs.wedding)
        would = if not is_after_paving {
          "would"
        } else if signer_at(wedding.venue, play.next_signings) == rival {
          "would still"
        } else {
          "would then"
        }

        " {would} sign " <b>{wedding.couple}</b> " {forecast_words(signing)}."
      }
    </RivalLines>
  </div>
}

fn forecast_words(signing: Signing) -> Text {
  theirs = signing.theirs
  paving = if signing.paved.is_empty() {
    "and no paving"
  } else {
    "after paving {street_names(play.game.streets, signing.paved)}"
  }

  yours =
    signing.yours.map(cake => "your {cake_words(cake.tiers, cake.minutes)}") else "no cake of yours"
  "at the {theirs.wedding.venue.label}, with {cake_words(theirs.tiers, theirs.minutes)} {paving}, "
    + "against {yours} by then"
}

pub view SigningNews(signings: [Signing]) {
  <h3 on.mount={Window.scroll_into_view("signings")}>"Signed for week {play.game.week + 1}"</h3>
  <RivalLines signings={signings} no_signing="signs nothing." is_news>
    view signs(signing) { " {news_words(signing)}" }
  </RivalLines>
}

fn news_words(signing: Signing) -> Text {
  (theirs, wedding) = (signing.theirs, signing.theirs.wedding)
  paving = if signing.paved.is_empty() {
    "paves nothing"
  } else {
    "pays {pounds(signing.bill)} to pave {street_names(play.game.streets, signing.paved)}"
  }

  "signs {wedding.couple} at the {wedding.venue.label}, "
    + "{tier_count(theirs.tiers)} for {pounds(theirs.fee)}, and {paving}."
}
