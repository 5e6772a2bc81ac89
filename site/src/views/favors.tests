// Going halves on a street, through the page.
import test_tabs { BrowserTab, css, open_tab }
import ../helpers { choose_street, open_game, open_with, purse, purses, skip_to_report, wedding_of }
import ../rules/history { Move }

with test_tabs

const ask_bruno = "Ask Bruno to go halves"
const ask_odile = "Ask Odile to go halves"
const both_owe = "Bruno and Odile each owe you a favor."
const nobody_owes = "Nobody owes you a favor now."

// The whole bill, and then Bruno's part, Odile's and the player's.
fn parts(tab: BrowserTab) -> List<Text> { tab.texts(css(".bill li > b:last-child")) }

fn reply(tab: BrowserTab) -> Text { tab.texts(css(".reply")).join("") }

fn favors(tab: BrowserTab) -> Text {
  tab.click("Paving")
  tab.texts(css(".favors")).join("")
}

// What Bruno, Odile and the player have to spend.
fn money(tab: BrowserTab) -> List<Text> {
  purses(tab).map(shown => shown.replace(" to spend", "")) + [purse(tab)]
}

test "Odile goes halves on Gull Rise, and can't be asked again" {
  tab = open_game()
  choose_street(tab, "Gull Rise (rubble)")
  expect parts(tab) == ["£210", "£0", "£70", "£140"] and favors(tab) == both_owe
  tab.click(ask_odile)
  expect parts(tab) == ["£210", "£0", "£105", "£105"]
  expect reply(tab) == "Odile will go halves. Paying uses up the favor."
  tab.click("Pave it for £105")
  expect tab.has_text(css(".toast"), "Gull Rise is paved. Odile’s favor is used.")
  expect money(tab) == ["£350", "£245", "£245"]
  expect favors(tab) == "Only Bruno still owes you a favor."

  choose_street(tab, "Pudding Lane (cobbles)")
  expect tab.is_disabled(ask_odile) and not tab.is_disabled(ask_bruno)
  expect parts(tab) == ["£190", "£0", "£63", "£127"] and reply(tab) == ""
}

test "used favors stay used after a reload and in the next week, until a new game" {
  set_time_limit(2m)
  tab = open_game()
  choose_street(tab, "Gull Rise (rubble)")
  for step in [ask_odile, "Pave it for £105"] { tab.click(step) }
  choose_street(tab, "Cooper Street (rubble)")
  tab.click(ask_bruno)
  expect parts(tab) == ["£225", "£112", "£0", "£113"]
  tab.click("Pave it for £113")
  expect money(tab) == ["£238", "£245", "£132"]
  tab.reload()
  expect money(tab) == ["£238", "£245", "£132"] and favors(tab) == nobody_owes
  skip_to_report(tab)
  tab.click("On to week 2")
  choose_street(tab, "Herring Quay (cobbles)")
  expect favors(tab) == nobody_owes and tab.count(css(".terms")) == 0
  for step in ["New game", "Start over"] { tab.click(step) }
  expect favors(tab) == both_owe
}

test "another street is on the usual terms, and a favor brings a dear one within reach" {
  set_time_limit(2m)
  tab = open_game()
  choose_street(tab, "Gull Rise (rubble)")
  tab.click(ask_odile)
  choose_street(tab, "Cliff Path (cobbles)")
  expect parts(tab) == ["£225", "£0", "£75", "£150"] and reply(tab) == ""
  choose_street(tab, "Gull Rise (rubble)")
  tab.click("Pave it for £140")
  expect favors(tab) == both_owe

  choose_street(tab, "Comet Hill (cobbles)")
  expect parts(tab) == ["£400", "£0", "£100", "£300"]
  expect tab.is_disabled("Pave it for £300") and tab.is_visible("You need £90 more.")
  tab.click(ask_odile)
  expect not tab.is_visible("You need £90 more.")
  tab.click("Pave it for £200")
  expect money(tab) == ["£350", "£80", "£10"]
}

test "asking the other rival instead puts the first back on their usual share" {
  tab = open_game(seed: 25)
  choose_street(tab, "Lemon Climb (rubble)")
  expect parts(tab) == ["£420", "£100", "£100", "£220"]
  tab.click(ask_bruno)
  expect parts(tab) == ["£420", "£210", "£100", "£110"]
  tab.click(ask_odile)
  expect parts(tab) == ["£420", "£100", "£210", "£110"]
  tab.click("Pave it for £110")
  expect money(tab) == ["£250", "£140", "£240"]
  expect favors(tab) == "Only Bruno still owes you a favor."
}

test "an older save has both favors, and a rival who's short of the half says so" {
  tab = open_with(`{"seed":2,"kind":"friendly","moves":["end_week"]}`)
  choose_street(tab, "Cooper Street (rubble)")
  expect favors(tab) == both_owe and parts(tab) == ["£225", "£75", "£75", "£75"]
  tab.click(ask_bruno)
  expect reply(tab)
    == "Bruno won’t go halves: “I have £108, and the half is £112.” These are the usual terms."
  expect favors(tab) == both_owe and parts(tab) == ["£225", "£75", "£75", "£75"]
  tab.click(ask_odile)
  expect parts(tab) == ["£225", "£75", "£112", "£38"]
}

test "a rival spends their last pound on the half" {
  tab = open_game(moves: [:end_week], seed: 5)
  expect money(tab)[1] == "£112"
  choose_street(tab, "Cliff Path (rubble)")
  tab.click(ask_odile)
  expect parts(tab) == ["£225", "£75", "£112", "£38"]
  tab.click("Pave it for £38")
  expect money(tab) == ["£227", "£0", "£312"]
}

test "in a cutthroat season, the estimate tells the signings that follow on its terms" {
  tab = open_game(kind: :cutthroat)
  choose_street(tab, "Almond Street (brick)")
  usual = tab.texts(css(".forecast p"))[0]
  expect usual.starts_with("Odile would then sign Mabel & Tess")
  expect usual.contains("after paving Petal Street,") and tab.is_visible("Pave it for £245")

  tab.click(ask_odile)
  told = tab.texts(css(".forecast p"))
  expect parts(tab) == ["£270", "£0", "£135", "£135"] and told.size == 2
  expect told[0].starts_with(
    "Odile would still sign Ada & Edith at the Sailors’ Chapel, with 5 tiers in 3 minutes "
      + "after paving Gull Rise,"
  )
  expect told[1].starts_with("Bruno would still sign Lena & Otto")

  tab.click("Pave it for £135")
  skip_to_report(tab)
  tab.click("On to week 2")
  expect tab.texts(css(".signed .who b, .signed .best > *"))
    == ["Ada & Edith", "Odile", "signed 5 tiers", "Lena & Otto", "Bruno", "signed 4 tiers"]
  expect money(tab) == ["£108", "£104", "£215"]
}

test "a rival who gains nothing says so, and the street can be paved on the usual terms" {
  tab = open_game()
  choose_street(tab, "Gull Rise (rubble)")
  for step in [ask_odile, ask_bruno] { tab.click(step) }
  expect reply(tab)
    == "Bruno won’t go halves: “That street wouldn’t extend my reach.” These are the usual terms."
  expect parts(tab) == ["£210", "£0", "£70", "£140"]
  tab.click("Pave it for £140")
  expect money(tab) == ["£350", "£280", "£210"] and favors(tab) == both_owe
}

fn announced(tab: BrowserTab) -> List<Text> { tab.texts(css(".sheet [role=status] p")) }

fn pressed(tab: BrowserTab) -> List<Text> { tab.texts(css(".terms [aria-pressed=true]")) }

test "a screen reader is told each answer, the parts that follow, and which terms are chosen" {
  tab = open_game(moves: [:pave(11)])
  choose_street(tab, "Comet Hill (cobbles)")
  usual = "Bruno would pay £0, Odile £100 and you £300, which is £90 more than you have."
  expect announced(tab) == [usual] and pressed(tab) == ["Usual terms"]
  expect tab.attribute(css(".terms"), "aria-describedby") == "favors"

  tab.press_in(ask_odile, "enter")
  expect announced(tab) == [reply(tab), "Bruno would pay £0, Odile £200 and you £200."]
  expect pressed(tab) == [ask_odile] and tab.is_focused(ask_odile)
  tab.press_in(ask_bruno, "enter")
  expect announced(tab) == [reply(tab), usual] and reply(tab).starts_with("Bruno won’t go halves")
  tab.press_in("Usual terms", "enter")
  expect announced(tab) == [usual] and pressed(tab) == ["Usual terms"]
}

test "a screen reader is told the signings on the new terms" {
  tab = open_game(kind: :cutthroat)
  choose_street(tab, "Almond Street (brick)")
  tab.click(ask_odile)
  expect announced(tab).size == 4
  expect announced(tab)[2].starts_with("Odile would still sign Ada & Edith")
  expect tab.attribute("Pave it for £135", "aria-describedby") == "forecast"
}

test "the terms fit a phone, and leave the price in sight on a laptop" {
  tab = open_game(kind: :cutthroat)
  choose_street(tab, "Almond Street (brick)")
  tab.resize(1366, 768)
  (price, panel) = (tab.bounding_box("Pave it for £245"), tab.bounding_box(css(".scroller")))
  expect price.y + price.height <= panel.y + panel.height
  tab.resize(360, 740)
  tab.click(ask_bruno)
  expect not tab.overflows_horizontally(css("html"))
}

test "asking is free, and the ask outlasts a look at the desk's other tabs" {
  tab = open_game()
  (saved, fees) = (tab.stored(:local, "season"), tab.texts(css(".weddings li")))
  choose_street(tab, "Gull Rise (rubble)")
  tab.click(ask_odile)
  expect money(tab) == ["£350", "£350", "£350"] and tab.stored(:local, "season") == saved
  tab.click("Weddings")
  expect tab.texts(css(".weddings li")) == fees
  expect favors(tab) == both_owe and tab.is_visible("Pave it for £105")

  for step in ["Usual terms", "Pave it for £140"] { tab.click(step) }
  expect money(tab) == ["£350", "£280", "£210"] and favors(tab) == both_owe
}

test "an ask isn't carried into the next week, or on to the next street for a wedding" {
  set_time_limit(2m)
  tab = open_game()
  if each(true, false) {
    choose_street(tab, "Gull Rise (rubble)")
    tab.click(ask_odile)
    skip_to_report(tab)
    tab.click("On to week 2")
    choose_street(tab, "Gull Rise (rubble)")
  } else {
    tab.click(wedding_of("Kit & Dara"))
    choose_street(tab, "Gull Rise (rubble)")
    for step in [ask_odile, "Pave it for £105"] { tab.click(step) }
    choose_street(tab, "Pudding Lane (cobbles)")
  }

  expect pressed(tab) == ["Usual terms"] and reply(tab) == ""
}

test "two tabs can't use the same favor" {
  (first, second) = (open_game(), open_tab("/"))
  for (tab, street) in [(first, "Gull Rise (rubble)"), (second, "Comet Hill (cobbles)")] {
    choose_street(tab, street)
    tab.click(ask_odile)
  }

  expect parts(second) == ["£400", "£0", "£200", "£200"]
  first.click("Pave it for £105")
  expect reply(second)
    == "Odile won’t go halves: “I’ve already done you that favor.” These are the usual terms."
  expect parts(second) == ["£400", "£0", "£100", "£300"] and second.is_disabled("Pave it for £300")
}

test "a rival who has agreed thinks again when another tab drains their purse" {
  (first, second) = (open_game(moves: [:end_week], seed: 5), open_tab("/"))
  choose_street(first, "Cliff Path (rubble)")
  first.click(ask_odile)
  expect first.is_visible("Pave it for £38")
  choose_street(second, "Comet Hill (rubble)")
  second.click(css(".sheet .primary"))
  expect reply(first).starts_with("Odile won’t go halves: “I have £12, and the half is £112.”")
  expect parts(first) == ["£225", "£75", "£12", "£138"] and favors(first) == both_owe
}

test "both buttons on the results bring back both favors" {
  set_time_limit(2m)
  used: List<Move> = [:go_halves(11, :odile), :go_halves(21, :bruno)]
  tab = open_game(moves: used + List.filled(11, Move.end_week))
  expect favors(tab) == nobody_owes
  skip_to_report(tab)
  for step in ["See the results", each("Replay this town", "Try a new town"), "Start over"] {
    tab.click(step)
  }

  expect favors(tab) == both_owe
}
