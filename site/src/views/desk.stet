// The panel beside the map, where the week is planned.
import widgets/tabs
import ../selection { Tab }
import ./paving_office { PavingOffice }
import ./stable { Stable }
import ./wedding_list { WeddingList }

pub view Desk() {
  <section class="desk" aria-label="Your desk">
    <tabs.Tabs
      id="desk"
      aria-label="Your desk"
      items={Tab.all}
      selected={selection.tab}
      on.select={selection.open(value)}
    >
      view label(tab) { {tab.label} }
    </tabs.Tabs>
    <tabs.Panel id="desk" class="scroller">
      match selection.tab {
        :weddings => <WeddingList/>
        :paving => <PavingOffice/>
        :cart => <Stable/>
      }
    </tabs.Panel>
  </section>
}
