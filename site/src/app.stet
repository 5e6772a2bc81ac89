import widgets/dialog
import widgets/toasts
import ./play
import ./rules/weddings { last_week }
import ./views/desk { Desk }
import ./views/town_map { TownMap }
import ./views/words { pounds }

view Page() {
  <main class="game light">
    <Masthead/>
    <TownMap/>
    <Desk/>
    <dialog.ConfirmDialog/>
    <toasts.ToastList/>
  </main>
}

view Masthead() {
  <header class="masthead">
    <h1>"Cakes " <i>"over"</i> " Cobblestones"</h1>
    <dl class="figures">
      <div><dt>"Week"</dt><dd>"{play.game.week} of {last_week}"</dd></div>
      <div><dt>"Takings"</dt><dd>{pounds(play.game.you.takings)}</dd></div>
      <div class="purse"><dt>"To spend"</dt><dd>{pounds(play.game.you.purse)}</dd></div>
    </dl>
  </header>
}
