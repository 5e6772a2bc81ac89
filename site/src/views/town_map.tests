import test_tabs { css }
import ../drawing/geometry { heart_position, position }
import ../helpers {
  click_map, color, colors, heart, height_of, middle_of, open_game, point_on_map, skip_to_report,
  wedding_of,
}

with test_tabs

test "a heart opens its wedding, and turns green when that's booked" {
  tab = open_game()
  expect heart(tab, :opera) == "#e8364f"
  click_map(tab, heart_position(:opera).plus(-11.0, -6.0))
  expect tab.texts(css(".open .who b")) == ["Kit & Dara"]
  tab.click("Book 2 tiers")
  expect heart(tab, :opera) == "#3d8d55"
}

test "the route that's drawn follows the height of the cake" {
  tab = open_game()
  tab.click(wedding_of("Ines & Rosa"))
  expect color(tab, "#marks", middle_of("Bell Street")) == "#f4b942"
  expect color(tab, "#marks", middle_of("Butter Lane")) == "clear"

  // Three tiers would go round by Bruno’s, since Herring Quay and Tar Alley cost only £380.
  tab.click(height_of(3))
  expect color(tab, "#marks", middle_of("Bell Street")) == "clear"
  expect color(tab, "#marks", middle_of("Butter Lane")) == "#ffffff"
  expect color(tab, "#marks", middle_of("Tar Alley").plus(0.0, 11.0)) == "#d61f2c"
}

test "a click on a street shows its estimate, and marks the venues that would gain" {
  tab = open_game()
  click_map(tab, middle_of("Herring Quay"))
  expect tab.texts(css(".sheet h2")) == ["Herring Quay"]
  expect color(tab, "#marks", position(:ropeyard).plus(0.0, -22.0)) == "#a31f56"
  expect color(tab, "#marks", position(:boathouse).plus(0.0, -22.0)) == "clear"
  tab.click("Odile")
  expect color(tab, "#marks", position(:ropeyard).plus(0.0, -22.0)) == "clear"
}

test "a click finds its street when the map is zoomed in" {
  tab = open_game()
  tab.click("Zoom in")
  click_map(tab, middle_of("Bell Street"))
  expect tab.texts(css(".sheet h2")) == ["Bell Street"]
}

test "dragging the zoomed map doesn't choose the street under the pointer" {
  tab = open_game()
  tab.click("Zoom in")
  point_on_map(tab, middle_of("Bell Street"))
  tab.pointer_down()
  point_on_map(tab, middle_of("Bell Street").plus(40.0, 0.0))
  tab.pointer_up()
  expect tab.count(css(".sheet")) == 0 and tab.is_visible("Kit & Dara")
}

test "a street that was chosen in the last week isn't marked beside the results" {
  tab = open_game(moves: List.filled(11, :end_week))
  click_map(tab, middle_of("Herring Quay"))
  expect color(tab, "#marks", middle_of("Herring Quay")) == "#ff8a3d"
  skip_to_report(tab)
  tab.click("See the results")
  expect color(tab, "#marks", middle_of("Herring Quay")) == "clear"
  expect color(tab, "#marks", position(:ropeyard).plus(0.0, -22.0)) == "clear"
}

// A page test can't read a canvas's words, so test/street_label.mjs reads the label's.
test "resting the pointer on a street marks and labels it, until the pointer leaves" {
  tab = open_game()
  pearl_and_label = [middle_of("Herring Quay"), middle_of("Herring Quay").plus(0.0, -37.0)]
  expect colors(tab, "#marks", pearl_and_label) == ["clear", "clear"]
  point_on_map(tab, middle_of("Herring Quay"))
  expect colors(tab, "#marks", pearl_and_label) == ["#ffffff", "#43282b"]
  expect tab.texts(css("[role=tab][aria-selected=true]")) == ["Weddings"]
  tab.hover("How to play")
  expect colors(tab, "#marks", pearl_and_label) == ["clear", "clear"]
}
