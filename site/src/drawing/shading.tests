// These read the painted map at every address, and compare it with the limits, which are proved.
import colors as color_math
import math { tau }
import test_tabs { BrowserTab, css }
import ../helpers {
  choose_street, colors, first_week, middle_of, open_game, pave, paving, season_after,
  to_second_week,
}
import ../rules/history { Move }

with test_tabs

// After these, each shop has at least four different limits.
const second_week: List<Move> = to_second_week + [paving("Barrel Run"), paving("Almond Street")]

fn reach_after(moves: List<Move>, shop: Shop) -> Reach {
  season_after(moves).replay().survey().of(shop)
}

// The shades for one tier up to seven.
fn key_of(shop: Shop) -> List<Text> {
  match shop {
    :you => ["#f7f3e4", "#fbe6c8", "#fcd0ab", "#fab3a5", "#e3b5ca", "#e19cae", "#bd9dbe"]
    :bruno => ["#f7f3e4", "#e2eedd", "#bbe0e0", "#9dcfe6", "#adbbe4", "#7db7de", "#8fa4c8"]
    :odile => ["#f7f3e4", "#f0e3e6", "#e0cbec", "#d0b3ea", "#afbbe0", "#b4a3dd", "#9ea0c1"]
  }
}

fn show(tab: BrowserTab, shop: Shop) { tab.click(css(".shops .shop-{shop.name}")) }

// The limits whose shades are among these colors.
fn limits_among(seen: [Text], shop: Shop) -> List<Int> {
  List.filled_by(7, below => below + 1).filter(limit => seen.has(key_of(shop)[limit - 1]))
}

// Streets, names and cottages hide some of the ground, so this looks all the way round.
fn expect_ground(tab: BrowserTab, shop: Shop, moves: List<Move>) {
  reach = reach_after(moves, shop)
  for address in Address.all {
    ring = List.filled_by(8, step => {
      angle = (F64(step) + 0.5) * tau / 8.0
      position(address).plus(52.0 * angle.cos(), 52.0 * angle.sin())
    })

    seen = limits_among(colors(tab, "#town", ring), shop)
    expect "{address.label}: {seen}" == "{address.label}: [{reach.at(address)}]"
  }
}

test "the ground at every address has the chosen shop's shade, as the season goes on" {
  set_time_limit(5m)
  shop = each(Shop.you, Shop.bruno, Shop.odile)
  tab = open_game(moves: first_week)
  show(tab, shop)
  expect_ground(tab, shop, first_week)
  for step in ["Deliver!", "Skip ahead", "On to week 2"] { tab.click(step) }
  expect_ground(tab, shop, to_second_week)
  for street in ["Barrel Run (cobbles)", "Almond Street (brick)"] { pave(tab, street) }

  expect_ground(tab, shop, second_week)
}

test "the key gives each shade its number" {
  tab = open_game()
  for shop in Shop.all {
    show(tab, shop)
    for below, hex in key_of(shop) {
      parts = [1, 3, 5].map(at => "{hex[at..at + 2].parse_digits(16) else never}")
      expect tab.attribute(css(".ramp li", text: "{below + 1}"), "style")
        == "background-color: rgb({parts.join(", ")});"
    }
  }
}

// The middles of a grid of pixels across this shop's digit.
fn across_digit(shop: Shop, address: Address) -> List<Point> {
  right = match shop {
    :bruno => -21.0
    :you => 0.0
    :odile => 21.0
  }

  corner = position(address).plus(right - 3.75, 8.75)
  List.filled_by(30, at => corner.plus(F64(at % 5) * 2.0, F64(at / 5) * 2.0))
}

// The font differs between machines, so the digits are compared with each other. Which digit stands
// for which limit is proved of `draw_limits`.
test "every disc has its limit's shade, and two digits look alike just when their limits are equal" {
  set_time_limit(5m)
  shop = each(Shop.you, Shop.bruno, Shop.odile)
  (tab, reach) = (open_game(moves: second_week), reach_after(second_week, shop))

  // A shop's digits are large while it's chosen, and small while another is.
  for shown in [shop, if shop == :you { :odile } else { :you }] {
    show(tab, shown)
    var strokes = List<List<Bool>>()
    for address in Address.all {
      seen = colors(tab, "#town", across_digit(shop, address))
      expect limits_among(seen, shop) == [reach.at(address)]
      strokes.push(seen.map(color => not key_of(shop).has(color)))
    }

    for a in Address.all {
      expect strokes[Int(a)].has(true)
      expect Address.all.filter(b => strokes[Int(b)] == strokes[Int(a)])
        == Address.all.filter(b => reach.at(b) == reach.at(a))
    }
  }
}

test "a marked street doesn't cover the digit at its end" {
  tab = open_game()
  choose_street(tab, "Sandal Path (brick)")
  expect colors(tab, "#marks", [middle_of("Sandal Path")]) == ["#ff8a3d"]
  expect colors(tab, "#marks", across_digit(:odile, :cloister)).count(seen => seen != "clear") == 0
}

// In Oklab, equal distances look about equally different, and 0.02 can just be seen.
fn oklab(shop: Shop, limit: Limit) -> (F64, F64, F64) {
  (color_math.parse(shade(shop, limit)) else panic("a shade is a color")).to_oklab()
}

test "each tall shade is soft, deeper than the one below, and well apart from all six others" {
  (shop, tall) = (each(Shop.all), each(5..=7))
  (lightness, a, b) = oklab(shop, tall)
  expect a.hypot(b) < 0.09 and 0.7 < lightness < oklab(shop, tall - 1).0
  for limit in 1..=7 {
    other = oklab(shop, limit)
    expect limit == tall or (lightness - other.0).hypot((a - other.1).hypot(b - other.2)) > 0.05
  }
}
