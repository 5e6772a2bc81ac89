import test_tabs { css, open_tab }

with test_tabs

test "the key says what each surface allows" {
  tab = open_tab("/")
  expect tab.texts(css(".surface-key li"))
    == ["Rubble 1 tier", "Cobbles 2 tiers", "Brick 3 tiers", "Flagstones 4 tiers", "Paved 6 tiers"]
}
