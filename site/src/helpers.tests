// What the page tests share. Most play in town 2, whose streets their figures are worked out from.
import json
import test_tabs { BrowserTab, css, open_blank_tab, role }
import ./drawing/geometry { Point, curve_of, heart_position, map_width, position }
import ./rules/fixtures { street_id }
import ./rules/game { Kind }
import ./rules/history { History, Move, new_season }
import ./rules/streets { lay_streets }
import ./rules/town { Address }

pub fn open_with(save: Str?) -> BrowserTab {
  tab = open_blank_tab()
  tab.store(:local, "season", save)
  tab.visit("/")
  tab
}

// A new season, with the new order, in which these moves have been made.
pub fn season_after(moves: List<Move>, seed: Int = 2, kind: Kind = :friendly) -> History {
  var season = new_season(seed, kind)
  for move in moves { season.add(move) }
  season
}

pub fn open_game(moves: List<Move> = [], seed: Int = 2, kind: Kind = :friendly) -> BrowserTab {
  open_with(json.encode(season_after(moves, seed: seed, kind: kind)))
}

fn map_scale(tab: BrowserTab) -> F64 { tab.bounding_box(css("#town")).width / map_width }

// The color of one of the map's canvases, at a point in the map's units.
pub fn color(tab: BrowserTab, canvas: Str, at: Point) -> Text { colors(tab, canvas, [at])[0] }

pub fn colors(tab: BrowserTab, canvas: Str, points: [Point]) -> List<Text> {
  scale = map_scale(tab)
  points.map(at => {
    pixel = tab.color_at(css(canvas), at.x * scale, at.y * scale)
    if pixel.a == 0 { "clear" } else { "#{pixel.r.hex(2)}{pixel.g.hex(2)}{pixel.b.hex(2)}" }
  })
}

pub fn ground(tab: BrowserTab, address: Address) -> Text {
  color(tab, "#town", position(address).plus(-30.0, 48.0))
}

pub fn heart(tab: BrowserTab, venue: Address) -> Text {
  color(tab, "#marks", heart_position(venue).plus(-11.0, -6.0))
}

pub fn purse(tab: BrowserTab) -> Text { tab.texts(css(".purse dd")).join("") }

// Bruno's and Odile's, from the Rivals tab.
pub fn purses(tab: BrowserTab) -> List<Text> {
  tab.click("Rivals")
  ["bruno", "odile"].map(name => {
    shown = tab.texts(css(".standings .shop-{name} small")).join("")
    shown.cut_last(',').1?.trim() else panic("there's no purse")
  })
}

// A wedding's button and a height's are found by what they show, since their names have fees in
// them.
pub fn wedding_of(couple: Str) -> Text { css(".heading", showing: couple) }

pub fn height_of(tiers: Int) -> Text { css(".ladder b", text: "{tiers}") }

// The street is named as the page lists it, as in "Pudding Lane (cobbles)".
pub fn choose_street(tab: BrowserTab, street: Str) {
  tab.click("Paving")
  tab.type("Street", street)
}

pub fn pave(tab: BrowserTab, street: Str) {
  choose_street(tab, street)
  tab.click(css(".sheet .primary"))
}

pub fn skip_to_report(tab: BrowserTab) {
  for step in ["Skip this week", "Skip it", "Skip ahead"] { tab.click(step) }
}

pub fn skip_week(tab: BrowserTab) {
  skip_to_report(tab)
  tab.click(css(".desk footer .primary"))
}

pub fn book_kit_and_dara(tab: BrowserTab) {
  for step in [wedding_of("Kit & Dara"), "Book 2 tiers"] { tab.click(step) }
}

pub fn book_first_wedding(tab: BrowserTab) {
  tab.click(css(".weddings li:first-child .heading"))
  tab.click(css(".details .primary"))
}

// Only an alert counts, since that's what a screen reader is told.
pub fn says_unsaved(tab: BrowserTab) -> Bool {
  tab.texts(role(:alert)).any(alert => alert.contains("isn’t saved"))
}

pub fn says_moves_were_lost(tab: BrowserTab) -> Bool {
  tab.texts(role(:alert)).any(alert => alert.contains("unsaved moves were lost"))
}

pub fn point_on_map(tab: BrowserTab, at: Point) {
  scale = map_scale(tab)
  tab.point_at(css("#marks"), at.x * scale, at.y * scale)
}

pub fn click_map(tab: BrowserTab, at: Point) {
  point_on_map(tab, at)
  tab.pointer_down()
  tab.pointer_up()
}

pub fn middle_of(name: Str) -> Point { curve_of(lay_streets(2)[street_id(name)]).at(0.5) }

pub fn paving(name: Str) -> Move { :pave(street_id(name)) }

// These spend £345 on paving. Once the cakes are delivered there's £794 to spend, which is enough
// to hire Marta. Bruno then hires a driver, and Odile paves Gull Rise.
pub const first_week: List<Move> = [
  paving("Pudding Lane"), paving("Herring Quay"), :book(:opera, 3), :book(:fish_hall, 6),
]

pub const to_second_week: List<Move> = first_week + [Move.end_week]

// Makes the moves of `first_week` on the page.
pub fn plan_first_week(tab: BrowserTab) {
  pave(tab, "Pudding Lane (cobbles)")
  pave(tab, "Herring Quay (cobbles)")
  tab.click("Weddings")
  tab.click(wedding_of("Kit & Dara"))
  tab.click("Book 3 tiers")
  tab.click(wedding_of("Olive & Elio"))
  tab.click("Book 6 tiers")
}
