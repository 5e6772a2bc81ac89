// Asks before a season is thrown away, and offers both kinds for the next.
import widgets/dialog
import ../play
import ../rules/game { Kind }
import ./words { season_name }

pub view NewGame(on.close) {
  var chosen = play.game.kind

  fn start_over() {
    play.start_again(@chosen)
    on.close()
  }

  <dialog.AlertDialog
    class="new-game"
    aria-label="Start a new game?"
    aria-describedby="loss"
    on.close={on.close()}
  >
    <h2>"Start a new game?"</h2>
    <p id="loss">"This season will be lost, and the streets will be laid afresh."</p>
    <fieldset aria-label="Kind of season">
      for kind in Kind.all {
        <label>
          <input
            type="radio"
            name="kind"
            aria-label={season_name(kind)}
            aria-describedby="about-{kind.name}"
            checked={kind == @chosen}
            on.change={@chosen = kind}
          />
          <span><b>{season_name(kind)}</b><small id="about-{kind.name}">{about(kind)}</small></span>
        </label>
      }
    </fieldset>
    <div class="confirm-buttons">
      <button autofocus on.click={on.close()}>"Cancel"</button>
      <button class="danger" on.click={start_over()}>"Start over"</button>
    </div>
  </dialog.AlertDialog>
}

table about(kind: Kind) -> Str {
  :friendly  => "You always have first pick of the weddings."
  :cutthroat => "From week 2, each rival signs a wedding first, if their cake beats yours."
}
