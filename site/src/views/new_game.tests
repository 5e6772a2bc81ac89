import test_tabs { BrowserTab, css, open_tab }
import ../helpers { open_game, open_with }

with test_tabs

fn kind_in(tab: BrowserTab) -> Text { tab.texts(css(".kind")).join("") }

test "a first visit is friendly, and so is a save from before there was a choice" {
  tab = open_with(each(none, some(`{"seed":2,"moves":["end_week"]}`)))
  expect kind_in(tab) == "Friendly season" and tab.stored(:local, "season.unread") is none
}

test "a new game is of the chosen kind, which a reload and another tab keep" {
  set_time_limit(3m)
  (was, chosen) = (each(Kind.all), each("Friendly season", "Cutthroat season"))
  tab = open_game(moves: [:end_week], kind: was)
  tab.click("New game")
  expect tab.is_checked(kind_in(tab))
  for step in [chosen, "Start over"] { tab.click(step) }
  expect kind_in(tab) == chosen and tab.is_visible("1 of 12") and tab.count(css("dialog")) == 0
  tab.reload()
  expect kind_in(tab) == chosen and kind_in(open_tab("/")) == chosen
}

test "choosing a kind and then canceling changes nothing" {
  tab = open_game(moves: [:end_week])
  saved = tab.stored(:local, "season")
  for step in ["New game", "Cutthroat season"] { tab.click(step) }
  if each(true, false) { tab.click("Cancel") } else { tab.press("escape") }
  expect kind_in(tab) == "Friendly season" and tab.count(css("dialog")) == 0
  expect tab.stored(:local, "season") == saved
}

test "both buttons on the results keep the kind of season" {
  set_time_limit(2m)
  tab = open_game(moves: List.filled(12, :end_week), kind: each(Kind.all))
  shown = kind_in(tab)
  for step in [each("Replay this town", "Try a new town"), "Start over"] { tab.click(step) }
  expect kind_in(tab) == shown and tab.is_visible("1 of 12")
  tab.reload()
  expect kind_in(tab) == shown and tab.is_visible("1 of 12")
}
