// The whole town, which is only painted again when a street or a limit changes.
import browser
import ../rules/quotes { Survey }
import ../rules/streets { Street }
import ../rules/town { Address, Shop }
import ./geometry { curve_of, position }
import ./roads { draw_road }
import ./shading { draw_limits, draw_plots }
import ./shapes { Pen, caption }

pub fn draw_town(pen: Pen, streets: [Street], survey: Survey, shown: Shop) {
  draw_plots(pen, shown, survey.of(shown))
  for street in streets { draw_road(pen, curve_of(street), street.surface) }
  for address in Address.all {
    draw_limits(pen, address, survey, shown)
    caption(pen, address.label, position(address).plus(0.0, 35.0))
  }
}
