import widgets/dialog
import ../rules/bakeries { cakes_a_week }
import ../rules/deliveries { tipping_minutes }
import ../rules/rivals { reserve }
import ../rules/weddings { grand_fee, last_week }
import ./words { pounds }

pub view Help(on.close) {
  <dialog.Dialog class="help" aria-label="How to play" on.close={on.close()}>
    // With the focus on its button, a help that has to scroll would open at its end.
    <h2 tabindex="-1" autofocus>"How to play"</h2>
    <p>
      "You have {last_week} weeks to take more money than Bruno or Odile. "
      "Spending doesn’t count against you."
    </p>
    <dl>
      <dt>"The roughest street sets the limit"</dt>
      <dd>
        "The three numbers at each address are the tallest cakes that Bruno, you and Odile can bring "
        "there. They always hold, since a driver takes the quickest route that’s smooth enough."
      </dd>
      <dt>"Book {cakes_a_week} weddings a week"</dt>
      <dd>
        "Each heart shows how many tiers a couple wants. Taller cakes pay far more, and so do venues "
        "up the hill. A fee drops by a quarter if a rival can match your cake, and by half if they "
        "can beat it. Each minute under {tipping_minutes} on the road earns a 1% tip."
      </dd>
      <dt>"Pave for everyone, or improve your own cart"</dt>
      <dd>
        "Click a street to see what paving it would open up. Rivals chip in only if it extends their "
        "own reach. Springs and drivers cost more, but add a tier everywhere, for you alone."
      </dd>
      <dt>"Call in a favor"</dt>
      <dd>
        "Bruno and Odile each owe you one favor a season, so on a street’s estimate you can ask one of "
        "them to pay half the bill. They agree if it extends their reach and they have the money, and "
        "the favor is used only when you pay."
      </dd>
      <dt>"In a cutthroat season, rivals sign first"</dt>
      <dd>
        "Choose one under New game. From week 2, each rival signs the richest wedding where their cake "
        "beats yours, by being taller, or as tall and quicker. A dead heat is yours. The one who has "
        "taken less goes first, and they’ll pave to get there if that leaves them {pounds(reserve)}. "
        "You can’t book a signed wedding, whatever you improve. Nobody signs the Countess."
      </dd>
      <dt>"Plan by the diary"</dt>
      <dd>
        "The diary shows next week’s weddings, and the tallest cake that you could bring today. In a "
        "cutthroat season it also says who would sign what if you delivered now. Paving can win a "
        "wedding back or hand one over, so you’re told the signings before you pay."
      </dd>
      <dt>"Get ready for the Countess"</dt>
      <dd>
        "She marries at the Castle in the last week, and offers up to {pounds(grand_fee)} for seven tiers."
      </dd>
    </dl>
    <button class="primary" on.click={on.close()}>"To the ovens!"</button>
  </dialog.Dialog>
}
