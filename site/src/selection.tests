import test_tabs { BrowserTab, css, open_tab }
import ./drawing/geometry { curve_of }
import ./helpers { colors, open_game, skip_week }
import ./rules/streets { lay_streets }

with test_tabs

// Every route and every proposal has a pearl or a warning in the middle of its streets.
fn marked_streets(page: BrowserTab) -> List<Text> {
  streets = lay_streets(2)
  seen = colors(page, "#marks", streets.map(street => curve_of(street).at(0.5)))
  var names = List<Text>()
  for id, street in streets {
    if seen[id] != "clear" { names.push(street.name) }
  }

  names
}

type Choice = street | wedding
type Ending = here | in_another_tab | new_game

test "nothing that was chosen in a week is still marked or open once that week is gone" {
  set_time_limit(5m)
  page = open_game(moves: List.filled(each(0, 11), :end_week))
  match each(Choice.street, Choice.wedding) {
    :street => helpers.choose_street(page, "Herring Quay (cobbles)")
    :wedding => page.click(css(".weddings li:last-child .heading"))
  }

  expect marked_streets(page) != []
  match each(Ending.here, Ending.in_another_tab, Ending.new_game) {
    :here => skip_week(page)
    :in_another_tab => skip_week(open_tab("/"))
    :new_game => for step in ["New game", "Start over"] { page.click(step) }
  }

  expect marked_streets(page) == []
  expect page.count(css(".details, #street")) == 0
}
