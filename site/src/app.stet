import ./views/town_map { TownMap }
import ./views/wedding_list { WeddingList }

view Page() {
  <main class="game light">
    <header class="masthead"><h1>"Cakes " <i>"over"</i> " Cobblestones"</h1></header>
    <TownMap/>
    <section class="desk" aria-label="Your desk"><WeddingList/></section>
  </main>
}
