// Says who would sign what next week, in the diary and before a street is paid for.
import ../play
import ../rules/signings { Signing, signer_at }
import ../rules/town { rivals }
import ./words { cake_words, street_names }

// With `is_after_paving`, these are told as changes to the signings that the diary has now.
pub view SigningForecast(signings: [Signing], is_after_paving: Bool = false) {
  <div id="forecast" class="forecast">
    <h3>
      if is_after_paving { "If you pave this, and then deliver" } else { "If you delivered now" }
    </h3>
    for signing in signings key signing.theirs.shop {
      rival = signing.theirs.shop
      would = if not is_after_paving {
        "would"
      } else if signer_at(signing.theirs.wedding.venue, play.next_signings) == rival {
        "would still"
      } else {
        "would then"
      }

      <p class="shop-{rival.name}">
        <b class="shop">{rival.label}</b> " {would} sign " <b>{signing.theirs.wedding.couple}</b>
        " {terms_of(signing)}."
      </p>
    }
    for rival in rivals {
      if signings.any(signing => signing.theirs.shop == rival) { continue }
      <p class="shop-{rival.name}"><b class="shop">{rival.label}</b> " would sign nothing."</p>
    }
  </div>
}

fn terms_of(signing: Signing) -> Text {
  theirs = signing.theirs
  paving = if signing.paved.is_empty() {
    "and no paving"
  } else {
    "after paving {street_names(play.game.streets, signing.paved)}"
  }

  yours =
    signing.yours.map(cake => "your {cake_words(cake.tiers, cake.minutes)}") else "no cake of yours"
  "at the {theirs.wedding.venue.label}, with {cake_words(theirs.tiers, theirs.minutes)} {paving}, "
    + "against {yours} by then"
}
