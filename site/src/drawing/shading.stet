// Shows the tallest cake that each shop can deliver to each address.
import browser
import ../rules/quotes { Survey }
import ../rules/reach { Limit, Reach }
import ../rules/town { Address, Shop }
import ./geometry { Point, limit_position, plot_of, position }
import ./shapes { Pen, blob, disc, figure, ink, outline }

// Each shop's shades run from plain sponge, for one tier, to its own icing, for seven. The tall
// ones cover the map late in a season, so they're dusty, and differ by hue as well as by depth.
const raspberry: List<Literal> = [
  "#f7f3e4", "#fbe6c8", "#fcd0ab", "#fab3a5", "#e3b5ca", "#e19cae", "#bd9dbe",
]

const blueberry: List<Literal> = [
  "#f7f3e4", "#e2eedd", "#bbe0e0", "#9dcfe6", "#adbbe4", "#7db7de", "#8fa4c8",
]

const violet: List<Literal> = [
  "#f7f3e4", "#f0e3e6", "#e0cbec", "#d0b3ea", "#afbbe0", "#b4a3dd", "#9ea0c1",
]

pub fn shade(shop: Shop, limit: Limit) -> Literal {
  if limit == 0 { return "white" }
  match shop {
    :you => raspberry[limit - 1]
    :bruno => blueberry[limit - 1]
    :odile => violet[limit - 1]
  }
}

// No two limits share a shade, so the key tells which one a shade means.
claim every shop: Shop {
  every a: Limit {
    every b: Limit { a == b or shade(shop, a) != shade(shop, b) }
  }
}

pub table color_of(shop: Shop) -> Str {
  :you   => "#a31f56"
  :bruno => "#22509b"
  :odile => "#63339c"
}

pub fn draw_plots(pen: Pen, shop: Shop, reach: Reach) {
  claim blob.calls.size == Address.all.size
  claim before blob(_, color, corners, _) {
    Address.all.get(blob.calls.size) is some(address)
      and color == shade(shop, reach.at(address))
      and identical(corners, plot_of(address))
  }

  for address in Address.all {
    blob(pen, shade(shop, reach.at(address)), plot_of(address), 22.0)
  }
}

// Each shop's limit is always in the same place, and the one that shades the ground is the largest.
pub fn draw_limits(pen: Pen, address: Address, survey: Survey, shown: Shop) {
  claim figure.calls.size == 3 and disc.calls.size == 3
  claim every shop: Shop {
    any figure(_, _, text, x, y, _) returned _ {
      is_place_of(shop, address, x, y) and text == "{survey.of(shop).at(address)}"
    }
  }

  claim every shop: Shop {
    any disc(_, color, x, y, _) returned _ {
      is_place_of(shop, address, x, y) and color == shade(shop, survey.of(shop).at(address))
    }
  }

  for shop in [Shop.bruno, :odile, :you] {
    at = limit_position(address, shop)
    limit = survey.of(shop).at(address)
    (radius, size) = if shop == shown { (12.0, 16) } else { (8.5, 12) }
    disc(pen, shade(shop, limit), at.x, at.y, radius)
    outline(pen, color_of(shop), 1.6)
    figure(pen, ink, "{limit}", at.x, at.y, size)
  }
}

// The help says that the numbers are Bruno's, the player's and Odile's, in that order.
pub spec fn is_place_of(shop: Shop, address: Address, x: F64, y: F64) -> Bool {
  right = match shop {
    :bruno => -21.0
    :you => 0.0
    :odile => 21.0
  }

  identical(Point(x, y), position(address).plus(right, 13.0))
}
