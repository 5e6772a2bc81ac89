import test_tabs { css }
import ./drawing/geometry { position }
import ./helpers { color, ground, open_game, wedding_of }
import ./rules/game { Kind }

with test_tabs

test "the key says what each surface allows" {
  tab = open_game()
  expect tab.texts(css(".surface-key li"))
    == ["Rubble 1 tier", "Cobbles 2 tiers", "Brick 3 tiers", "Flagstones 4 tiers", "Paved 6 tiers"]
}

test "the ground is shaded by the chosen shop's limit at each address" {
  tab = open_game()

  // Flagstones lead from the player to the Customs House, and from Bruno to the Dairy.
  expect ground(tab, :customs_house) == "#fab3a5" and ground(tab, :dairy) == "#fbe6c8"
  tab.click("Bruno")
  expect ground(tab, :customs_house) == "#e2eedd" and ground(tab, :dairy) == "#9dcfe6"
  tab.click("Odile")
  expect ground(tab, :hermitage) == "#e0cbec"
}

test "each address also has a shaded disc for every shop" {
  tab = open_game()
  discs = [-27.0, 8.0, 27.0].map(x => color(tab, "#town", position(:dairy).plus(x, 13.0)))
  expect discs == ["#9dcfe6", "#fbe6c8", "#f0e3e6"]
}

test "the help opens and closes" {
  tab = open_game()
  tab.click("How to play")
  expect tab.is_visible("The roughest street sets the limit")
  expect tab.is_visible("In a cutthroat season, rivals sign first")
    and tab.is_visible("Plan by the diary")
  expect tab.is_visible("Call in a favor")
  tab.press("escape")
  expect not tab.is_visible("The roughest street sets the limit")
}

test "the help opens at its top in a window that's too short for it" {
  tab = open_game()
  tab.resize(360, 600)
  tab.click("How to play")
  expect tab.bounding_box(css(".help h2")).y > 0.0
}

test "every tab of the desk fits a phone" {
  tab = open_game(kind: each(Kind.all))
  tab.resize(360, 740)
  for step in [
    wedding_of("Olive & Elio"), "Diary", wedding_of("Mabel & Tess"), "Paving", "Cart", "Rivals",
  ] {
    tab.click(step)
    expect not tab.overflows_horizontally(css("html"))
  }
}

test "random clicking never breaks the page" {
  set_time_limit(120s)
  tab = open_game(kind: each(Kind.all))
  tab.set_frame_rate(2)
  tab.run_random_steps(80)
}
