import widgets/dialog
import widgets/toasts
import ./play
import ./rules/weddings { last_week }
import ./views/desk { Desk }
import ./views/help { Help }
import ./views/starting_over { NewGame }
import ./views/town_map { TownMap }
import ./views/words { pounds, season_name }

// Whichever screen it's on, a season is only thrown away in answer to a question.
claim never uses play.start_new_game except [NewGame]
claim before play.start_rematch(_) { dialog.confirm returned true }

view Page() {
  <main class="game light">
    <Masthead/>
    <TownMap/>
    <Desk/>
    <dialog.ConfirmDialog/>
    <toasts.ToastList/>
  </main>
}

view Masthead() {
  var is_helping = false
  var is_starting_over = false

  <header class="masthead">
    <h1>"Cakes " <i>"over"</i> " Cobblestones"</h1>
    <p class="kind {play.game.kind.name}">{season_name(play.game.kind)}</p>
    <dl class="figures">
      <div><dt>"Week"</dt><dd>"{play.game.week} of {last_week}"</dd></div>
      <div><dt>"Takings"</dt><dd>{pounds(play.game.you.takings)}</dd></div>
      <div class="purse"><dt>"To spend"</dt><dd>{pounds(play.game.you.purse)}</dd></div>
    </dl>
    <div class="options">
      <button on.click={@is_helping = true}>"How to play"</button>
      <button on.click={@is_starting_over = true}>"New game"</button>
    </div>
    if @is_helping { <Help on.close={@is_helping = false}/> }
    if @is_starting_over { <NewGame on.close={@is_starting_over = false}/> }
  </header>
}
