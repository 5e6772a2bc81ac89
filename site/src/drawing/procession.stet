// The carts on the wedding day, on the map and from close by.
import browser
import ../rules/streets { Street }
import ../rules/timetable { Run, cheering_minutes, current_run }
import ../rules/town { Shop }
import ./cart_picture { Ride, draw_cake, draw_cart }
import ./geometry { Point, curve_of, heart_position, map_height, map_width }
import ./marks { draw_heart, draw_route }
import ./shapes { Pen, box, gold, placed }
import ./street_scene { draw_street_scene }

const confetti_colors: List<Text> = ["#e8364f", "#f4b942", "#3d8d55", "#66a4da", "white"]

pub fn draw_procession(pen: Pen, streets: [Street], runs: [Run], minute: F64) {
  // The town fades a little, so that the carts stand out.
  box(pen, "#fffaf070", 0.0, 0.0, map_width, map_height)
  if current_run(runs, :you, minute) is some(run) and minute < run.arrives() {
    draw_route(pen, streets, run.delivery.route, gold)
  }

  for run in runs { draw_venue(pen, run, minute) }
  for shop in Shop.all.reversed() {
    run = current_run(runs, shop, minute) else continue
    spot = run.spot_at(streets, minute) else continue
    placed(pen, curve_of(spot.street).at(spot.fraction), scale: 0.56, () => {
      if spot.is_heading_left { pen.scale(-1, 1) }
      pen.translate(-40, 10)
      draw_cart(pen, ride_at(streets, run, minute))
    })
  }
}

fn draw_venue(pen: Pen, run: Run, minute: F64) {
  delivery = run.delivery
  if minute < run.arrives() { return draw_heart(pen, delivery.wedding, false) }
  at = heart_position(delivery.wedding.venue)
  placed(
    pen,
    at.plus(0.0, 40.0),
    scale: 0.6,
    () => draw_cake(pen, delivery.shop, delivery.tiers, 0.0),
  )
  placed(pen, at, () => draw_confetti(pen, minute - run.arrives()))
}

pub fn draw_close_up(pen: Pen, streets: [Street], run: Run, minute: F64) {
  draw_street_scene(pen, ride_at(streets, run, minute))
  placed(pen, Point(130.0, 90.0), scale: 1.7, () => draw_confetti(pen, minute - run.arrives()))
}

fn ride_at(streets: [Street], run: Run, minute: F64) -> Ride {
  delivery = run.delivery
  last_street = streets[delivery.route.last() else panic("no wedding is held at a bakery")]
  Ride {
    shop: delivery.shop,
    cart: delivery.cart,
    tiers: delivery.tiers,
    surface: (run.spot_at(streets, minute)?.street else last_street).surface,
    distance: (min(minute, run.arrives()) - run.departs) * 45.0,
  }
}

fn draw_confetti(pen: Pen, minutes_since: F64) {
  age = minutes_since / cheering_minutes
  if not 0.0 < age < 0.99 { return }
  pen.global_alpha = min(1.0, 3.0 * (1.0 - age))
  for piece in 0..45 {
    angle = F64(piece) * 2.4
    flown = (25.0 + F64(piece) * 1.5) * age.sqrt()
    at = Point(angle.cos() * flown, angle.sin() * flown + 40.0 * age * age)
    color = confetti_colors[piece % confetti_colors.size]
    placed(pen, at, turn: angle + 9.0 * age, () => box(pen, color, -3.5, -2.0, 7.0, 4.0))
  }
}
