// Starting over, from "New game" and from the results.
import test_tabs { BrowserTab, css, open_tab, wait }
import ../helpers { open_game, open_with, purse, skip_to_report }
import ../rules/history { Move }
import ../whole_seasons { winning_season }

with test_tabs

fn kind_in(tab: BrowserTab) -> Text { tab.texts(css(".kind")).join("") }

test "a first visit is friendly, and so is a save from before there was a choice" {
  tab = open_with(each(none, some(`{"seed":2,"moves":["end_week"]}`)))
  expect kind_in(tab) == "Friendly season" and tab.stored(:local, "season.unread") is none
}

test "a new game is of the chosen kind, which a reload and another tab keep" {
  set_time_limit(3m)
  (was, chosen) = (each(Kind.all), each("Friendly season", "Cutthroat season"))
  tab = open_game(moves: [:end_week], kind: was)
  tab.click("New game")
  expect tab.is_checked(kind_in(tab))
  for step in [chosen, "Start over"] { tab.click(step) }
  expect kind_in(tab) == chosen and tab.is_visible("1 of 12") and tab.count(css("dialog")) == 0
  tab.reload()
  expect kind_in(tab) == chosen and kind_in(open_tab("/")) == chosen
}

test "choosing a kind and then canceling changes nothing" {
  tab = open_game(moves: [:end_week])
  saved = tab.stored(:local, "season")
  for step in ["New game", "Cutthroat season"] { tab.click(step) }
  if each(true, false) { tab.click("Cancel") } else { tab.press("escape") }
  expect kind_in(tab) == "Friendly season" and tab.count(css("dialog")) == 0
  expect tab.stored(:local, "season") == saved
}

test "a new game is only started after asking, even while the carts are out" {
  tab = open_game(moves: [:pave(2), :book(:fish_hall, 6)])
  for step in ["Deliver!", "New game", "Cancel"] { tab.click(step) }
  expect purse(tab) == "£195"
  for step in ["New game", "Start over"] { tab.click(step) }
  expect purse(tab) == "£350" and tab.is_visible("0 of 2 cakes booked")
}

test "both buttons on the results keep the kind of season" {
  set_time_limit(2m)
  tab = open_game(moves: List.filled(12, :end_week), kind: each(Kind.all))
  shown = kind_in(tab)
  for step in [each("Replay this town", "Try a new town"), "Start over"] { tab.click(step) }
  expect kind_in(tab) == shown and tab.is_visible("1 of 12")
  tab.reload()
  expect kind_in(tab) == shown and tab.is_visible("1 of 12")
}

test "an idle season is lost, and the same town can be tried again" {
  tab = open_game(moves: List.filled(11, Move.end_week))
  expect tab.texts(css(".best"))[0] == "Out of reach"
  skip_to_report(tab)
  tab.click("See the results")
  expect tab.has_text(css(".day"), "takes the cake") and tab.count(css(".won")) == 0
  expect tab.texts(css(".standings p"))[2] == "You £0"
  for step in ["Replay this town", "Start over"] { tab.click(step) }
  expect tab.texts(css(".figures dd")) == ["1 of 12", "£0", "£350"] and tab.is_visible("Kit & Dara")
}

fn weddings(tab: BrowserTab) -> List<Text> { tab.texts(css(".heading")) }

test "replaying the town is saved at once" {
  first_weddings = weddings(open_game())
  tab = open_game(moves: winning_season)
  for step in ["Replay this town", "Start over"] { tab.click(step) }
  tab.reload()
  expect tab.texts(css(".figures dd")) == ["1 of 12", "£0", "£350"]
  expect weddings(tab) == first_weddings and tab.texts(css(".who b"))[0] == "Kit & Dara"
}

test "trying a new town gives other weddings, which a reload keeps" {
  first_weddings = weddings(open_game())
  tab = open_game(moves: winning_season)
  for step in ["Try a new town", "Start over"] { tab.click(step) }
  expect tab.texts(css(".figures dd")) == ["1 of 12", "£0", "£350"]
  drawn = weddings(tab)
  expect drawn.size == 6 and not drawn.any(wedding => first_weddings.has(wedding))
  tab.reload()
  expect tab.texts(css(".figures dd")) == ["1 of 12", "£0", "£350"] and weddings(tab) == drawn
}

fn open_last_report(width: Int, height: Int) -> BrowserTab {
  tab = open_game(moves: List.filled(11, :end_week))
  tab.resize(width, height)
  skip_to_report(tab)
  tab
}

test "pressing on where See the results was keeps the finished season" {
  set_time_limit(5m)
  (width, height) = each((1280, 800), (390, 800))
  is_by_key = each(false, true)
  tab = open_last_report(width, height)
  saved = tab.stored(:local, "season")
  button = tab.bounding_box("See the results")
  tab.point_at("See the results", button.width / 2.0, button.height / 2.0)
  for _ in 0..3 {
    if is_by_key {
      tab.press("enter")
    } else {
      tab.pointer_down()
      tab.pointer_up()
    }

    wait(600ms)
  }

  expect tab.stored(:local, "season") == saved
  if tab.count(css("dialog")) > 0 { tab.click("Cancel") }
  expect tab.has_text(css(".day"), "takes the cake") and tab.stored(:local, "season") == saved
}

test "declining either question keeps the results and the save" {
  set_time_limit(2m)
  tab = open_game(moves: List.filled(12, :end_week))
  (saved, standings) = (tab.stored(:local, "season"), tab.texts(css(".standings p")))
  for button in ["Replay this town", "Try a new town"] {
    for key in ["enter", "escape"] {
      tab.click(button)
      expect tab.is_visible("{button}?") and tab.is_focused("Cancel")
      tab.press(key)
      expect tab.count(css("dialog")) == 0 and tab.texts(css(".standings p")) == standings
      expect tab.stored(:local, "season") == saved
    }
  }
}

test "a yes to the results' question doesn't throw away a season that another tab has since begun" {
  set_time_limit(2m)
  (first, second) = (open_game(moves: List.filled(12, :end_week)), open_tab("/"))
  first.click("Try a new town")
  for step in ["Replay this town", "Start over"] { second.click(step) }
  skip_to_report(second)
  saved = second.stored(:local, "season")
  first.click("Start over")
  expect first.is_visible("2 of 12") and first.stored(:local, "season") == saved
}
