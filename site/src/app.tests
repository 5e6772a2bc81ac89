import test_tabs { css }
import ./drawing/geometry { position }
import ./helpers { color, ground, open_game }

with test_tabs

test "the key says what each surface allows" {
  tab = open_game()
  expect tab.texts(css(".surface-key li"))
    == ["Rubble 1 tier", "Cobbles 2 tiers", "Brick 3 tiers", "Flagstones 4 tiers", "Paved 6 tiers"]
}

test "the ground is shaded by the chosen shop's limit at each address" {
  tab = open_game()

  // Flagstones lead from the player to the Customs House, and from Bruno to the Dairy.
  expect ground(tab, :customs_house) == "#f6a0a8" and ground(tab, :dairy) == "#fbe6c8"
  tab.click("Bruno")
  expect ground(tab, :customs_house) == "#e2eedd" and ground(tab, :dairy) == "#8fc6e3"
  tab.click("Odile")
  expect ground(tab, :hermitage) == "#e0cbec"
}

test "each address also has a shaded disc for every shop" {
  tab = open_game()
  discs = [-27.0, 8.0, 27.0].map(x => color(tab, "#town", position(:dairy).plus(x, 13.0)))
  expect discs == ["#8fc6e3", "#fbe6c8", "#f0e3e6"]
}
