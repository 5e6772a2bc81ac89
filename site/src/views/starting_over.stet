// The two ways to start over, "New game" and a rematch. Each asks before it throws a season away.
import widgets/dialog
import ../play { Rematch }
import ../rules/game { Kind }
import ./words { season_name }

pub view NewGame(on.close) {
  var chosen = play.game.kind

  fn start_over() {
    play.start_new_game(@chosen)
    on.close()
  }

  <dialog.AlertDialog
    class="new-game"
    aria-label="Start a new game?"
    aria-describedby="loss"
    on.close={on.close()}
  >
    <h2>"Start a new game?"</h2>
    <p id="loss">"This season will be lost, and the streets will be laid afresh."</p>
    <fieldset aria-label="Kind of season">
      for kind in Kind.all {
        <label>
          <input
            type="radio"
            name="kind"
            aria-label={season_name(kind)}
            aria-describedby="about-{kind.name}"
            checked={kind == @chosen}
            on.change={@chosen = kind}
          />
          <span><b>{season_name(kind)}</b><small id="about-{kind.name}">{about(kind)}</small></span>
        </label>
      }
    </fieldset>
    <div class="confirm-buttons">
      <button autofocus on.click={on.close()}>"Cancel"</button>
      <button class="danger" on.click={start_over()}>"Start over"</button>
    </div>
  </dialog.AlertDialog>
}

table about(kind: Kind) -> Str {
  :friendly  => "You always have first pick of the weddings."
  :cutthroat => "From week 2, each rival signs a wedding first, if their cake beats yours."
}

pub view RematchButtons() {
  <button on.click={ask_for_rematch(:same_town)}>{label_of(:same_town)}</button>
  <button class="primary" on.click={ask_for_rematch(:new_town)}>{label_of(:new_town)}</button>
}

table label_of(rematch: Rematch) -> Str {
  :same_town => "Replay this town"
  :new_town  => "Try a new town"
}

action ask_for_rematch(rematch: Rematch) {
  skip if running

  finished = copy play.game
  is_agreed = await dialog.confirm(
    "{label_of(rematch)}?",
    detail: "This season and its results will be lost.",
    accept: "Start over",
    decline: "Cancel",
    is_destructive: true,
  )

  // Another tab may have begun a season while the question was open, and it wasn't about that one.
  if is_agreed and play.game == finished { play.start_rematch(rematch) }
}
