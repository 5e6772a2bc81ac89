import widgets/dialog
import widgets/toasts
import ./play
import ./rules/weddings { last_week }
import ./views/desk { Desk }
import ./views/help { Help }
import ./views/town_map { TownMap }
import ./views/words { pounds }

view Page() {
  <main class="game light">
    <Masthead/>
    <TownMap/>
    <Desk/>
    <dialog.ConfirmDialog/>
    <toasts.ToastList/>
  </main>
}

view Masthead() {
  var is_helping = false

  <header class="masthead">
    <h1>"Cakes " <i>"over"</i> " Cobblestones"</h1>
    <dl class="figures">
      <div><dt>"Week"</dt><dd>"{play.game.week} of {last_week}"</dd></div>
      <div><dt>"Takings"</dt><dd>{pounds(play.game.you.takings)}</dd></div>
      <div class="purse"><dt>"To spend"</dt><dd>{pounds(play.game.you.purse)}</dd></div>
    </dl>
    <div class="options">
      <button on.click={@is_helping = true}>"How to play"</button>
      <button on.click={start_new_game()}>"New game"</button>
    </div>
    if @is_helping { <Help on.close={@is_helping = false}/> }
  </header>
}

action start_new_game() {
  skip if running

  detail = "This season will be lost, and the streets will be laid afresh."
  if await dialog.confirm(
    "Start a new game?",
    detail: detail,
    accept: "Start over",
    is_destructive: true,
  ) {
    play.start_again(false)
  }
}
