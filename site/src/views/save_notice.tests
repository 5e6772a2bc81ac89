import test_tabs { BrowserTab, css, open_tab, role }
import ../helpers { book_first_wedding, book_kit_and_dara, open_game, says_unsaved }

with test_tabs

fn is_clear_of_controls(tab: BrowserTab) -> Bool {
  controls = tab.bounding_boxes(css("#marks, main :is(button, select):not([role=alert] *)"))
  notice = tab.bounding_box(role(:alert))
  not controls.any(control => control.overlaps(notice))
}

test "on a phone, the warning covers nothing, and stays until a save works" {
  set_time_limit(2m)
  first = open_game()
  first.resize(390, 800)
  first.set_storage_full(true)
  book_kit_and_dara(first)
  expect is_clear_of_controls(first)
  for step in ["Deliver!", "Skip ahead", "On to week 2"] {
    expect says_unsaved(first)
    first.click(step)
  }

  first.set_storage_full(false)
  second = open_tab("/")
  expect first.texts(css(".figures dd")) == ["2 of 12", "£57", "£407"]
  expect says_unsaved(first) and not says_unsaved(second)

  book_first_wedding(first)
  expect not says_unsaved(first)
  booked = first.texts(css(".booked .heading"))
  first.reload()
  for tab in [first, second] {
    expect tab.texts(css(".figures dd")) == ["2 of 12", "£57", "£407"]
    expect tab.texts(css(".booked .heading")) == booked and booked.size == 1
  }
}

test "at any size, the warning is in view and covers no control, on every screen" {
  set_time_limit(5m)
  (width, height) = each((1280, 800), (390, 800), (320, 568), (740, 360))
  tab = open_game(moves: List.filled(11, :end_week))
  tab.resize(width, height)
  tab.set_storage_full(true)
  for step in [css(".weddings li:last-child .heading"), css(".details .primary")] {
    tab.click(step)
  }

  notice = tab.bounding_box(role(:alert))
  expect 0.0 <= notice.y and notice.y + notice.height <= F64(height)
  for step in ["Paving", "Cart", "Rivals", "Deliver!", "Skip ahead", "See the results"] {
    expect says_unsaved(tab) and is_clear_of_controls(tab)
    tab.click(step)
  }

  expect says_unsaved(tab) and is_clear_of_controls(tab)
  expect not tab.overflows_horizontally(css("html"))
}

test "a new game that couldn't be saved is warned of too" {
  tab = open_game(moves: [:end_week])
  tab.set_storage_full(true)
  for step in ["New game", "Start over"] { tab.click(step) }
  expect tab.is_visible("1 of 12") and says_unsaved(tab)
}
