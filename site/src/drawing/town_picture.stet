// The whole town, with every shop's limits and one shop's shading. Marks and carts go over it.
import browser
import ../rules/quotes { Survey }
import ../rules/streets { Street }
import ../rules/town { Address, Shop }
import ./buildings { draw_landmark }
import ./geometry { curve_of, position }
import ./roads { draw_road }
import ./scenery { draw_cottages, draw_landscape }
import ./shading { draw_limits, draw_plots }
import ./shapes { Pen, caption, outline, oval, placed }

pub fn draw_town(pen: Pen, streets: [Street], survey: Survey, shown: Shop) {
  claim draw_plots.calls.size == 1 and draw_limits.calls.size == Address.all.size
  claim before draw_plots(_, shop, reach) { shop == shown and reach == survey.of(shown) }
  claim before draw_limits(_, address, limits, shop) {
    Address.all.get(draw_limits.calls.size) == address and limits == survey and shop == shown
  }

  draw_landscape(pen, () => draw_plots(pen, shown, survey.of(shown)))
  draw_cottages(pen, streets)
  for street in streets { draw_road(pen, curve_of(street), street.surface) }
  for address in Address.all {
    at = position(address)
    oval(pen, "#f6ead2", at.x, at.y + 4.0, 33.0, 17.0)
    outline(pen, "#6b514566", 1.5)
    placed(pen, at, () => draw_landmark(pen, address))
    draw_limits(pen, address, survey, shown)
    draw_name(pen, address)
  }
}

pub fn draw_name(pen: Pen, address: Address) {
  caption(pen, address.label, position(address).plus(0.0, 35.0))
}
