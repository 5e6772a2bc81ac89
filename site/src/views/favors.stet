// Who still owes the player a favor, and asking one of them to go halves on a street.
import ../play
import ../rules/game { Refusal }
import ../rules/paving { half_price }
import ../rules/town { Shop, rivals }
import ../selection
import ./words { pounds }

pub view FavorsOwed() {
  <p id="favors" class="favors">
    match play.game.debtors {
      [] => "Nobody owes you a favor now."
      [rival] => "Only {rival.label} still owes you a favor."
      else => "Bruno and Odile each owe you a favor."
    }
  </p>
}

pub view PavingTerms() {
  <div class="terms" role="group" aria-label="Terms" aria-describedby="favors">
    <button aria-pressed={selection.asked is none} on.click={selection.ask(none)}>
      "Usual terms"
    </button>
    for rival in rivals {
      <button
        aria-pressed={selection.asked == rival}
        disabled={not play.game.debtors.has(rival)}
        on.click={selection.ask(rival)}
      >
        "Ask {rival.label} to go halves"
      </button>
    }
  </div>
}

pub view Reply(id: Int, rival: Shop, refusal: Refusal?) {
  live half = pounds(half_price(play.game.streets[id]))
  live purse = pounds(play.game.bakery(rival).purse)

  <p class="reply shop-{rival.name}" class.refused={refusal is not none}>
    <b class="shop">{rival.label}</b>
    match refusal {
      none => " will go halves. Paying uses up the favor."
      some(:owes_nothing) => " won’t go halves: “I’ve already done you that favor.”"
      some(:gains_nothing) => " won’t go halves: “That street wouldn’t extend my reach.”"
      some(:too_dear) => " won’t go halves: “I have {@purse}, and the half is {@half}.”"
    }
    if refusal is not none { " These are the usual terms." }
  </p>
}
