// Shows the tallest cake that each shop can deliver to each address.
import browser
import ../rules/quotes { Survey }
import ../rules/reach { Limit, Reach }
import ../rules/town { Address, Shop }
import ./geometry { plot_of, position }
import ./shapes { Pen, blob, cream, disc, figure, ink, outline }

pub table hue_of(shop: Shop) -> Int {
  :you   => 342
  :bruno => 212
  :odile => 275
}

pub fn color_of(shop: Shop) -> Text { shade(shop, 7) }

pub fn lightness(limit: Limit) -> Int { 106 - 9 * limit }

pub fn shade(shop: Shop, limit: Limit) -> Text { "hsl({hue_of(shop)} 64% {lightness(limit)}%)" }

pub fn draw_plots(pen: Pen, shop: Shop, reach: Reach) {
  for address in Address.all {
    blob(pen, shade(shop, reach.at(address)), plot_of(address), 22.0)
  }
}

// Each shop's limit is always in the same place, and the one that shades the ground is the largest.
pub fn draw_limits(pen: Pen, address: Address, survey: Survey, shown: Shop) {
  for (shop, offset) in [(Shop.bruno, -21.0), (Shop.odile, 21.0), (Shop.you, 0.0)] {
    at = position(address).plus(offset, 13.0)
    limit = survey.of(shop).at(address)
    (radius, size) = if shop == shown { (12.0, 16) } else { (8.5, 12) }
    disc(pen, shade(shop, limit), at.x, at.y, radius)
    outline(pen, color_of(shop), 1.6)
    figure(pen, if limit >= 6 { "white" } else { ink }, "{limit}", at.x, at.y, size)
  }
}
