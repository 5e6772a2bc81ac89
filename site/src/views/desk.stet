// The panel beside the map, where the week is planned.
import widgets/dialog
import widgets/tabs
import ../play
import ../rules/bakeries { cakes_a_week }
import ../saturday
import ../selection { Tab }
import ./diary { Diary }
import ./league { League, Results }
import ./paving_office { PavingOffice }
import ./save_notice { SaveNotice }
import ./stable { Stable }
import ./wedding_day { WeddingDay }
import ./wedding_list { WeddingList }

pub view Desk() {
  <section class="desk" aria-label="Your desk" tabindex="-1">
    <SaveNotice/>
    if saturday.shown is some(day) {
      <WeddingDay report={day.report}/>
    } else if play.game.is_over {
      <Results/>
    } else {
      <Planner/>
    }
  </section>
}

view Planner() {
  live booked = play.game.cakes_booked()
  live items = Tab.all.filter(tab => tab != :diary or not play.next_weddings.is_empty())

  <tabs.Tabs
    id="desk"
    aria-label="Your desk"
    items={@items}
    selected={selection.tab}
    on.select={selection.open(value)}
  >
    view label(tab) { {tab.label} }
  </tabs.Tabs>
  <tabs.Panel id="desk" class="scroller">
    match selection.tab {
      :weddings => <WeddingList/>
      :diary => <Diary/>
      :paving => <PavingOffice/>
      :cart => <Stable/>
      :rivals => <League/>
    }
  </tabs.Panel>
  <footer>
    <p role="status">"{@booked} of {cakes_a_week} cakes booked"</p>
    <button class.primary={@booked == cakes_a_week} on.click={send_cart()}>
      if @booked == 0 { "Skip this week" } else { "Deliver!" }
    </button>
  </footer>
}

action send_cart() {
  skip if running

  weddings = copy play.game.weddings
  if play.game.cakes_booked() == 0 {
    detail = "You’ve booked no weddings, so you’ll earn nothing."
    if not await dialog.confirm(
      "Skip this week?",
      detail: detail,
      accept: "Skip it",
      decline: "Keep planning",
    ) {
      return
    }
  }

  // Another tab may have moved the game on while the question was open.
  if play.game.weddings == weddings { play.end_week() }
}
