import ./views/town_map { TownMap }

view Page() {
  <main class="game light">
    <header class="masthead"><h1>"Cakes " <i>"over"</i> " Cobblestones"</h1></header>
    <TownMap/>
  </main>
}
