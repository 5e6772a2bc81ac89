// What's drawn over the town while the week is planned: weddings, routes and proposed paving.
import browser
import ../rules/advice { Advice }
import ../rules/game { Game }
import ../rules/paving { with_paved }
import ../rules/streets { Street }
import ../rules/town { Address, Shop, venues }
import ../rules/weddings { Wedding }
import ./geometry { Point, curve_of, heart_position, pearls_along, position }
import ./shading { color_of }
import ./shapes { Pen, cream, disc, figure, fill, gold, ink, line, outline, placed, polygon, tag }
import ./town_picture { draw_name }

// A heart shows how many tiers the couple wants, and turns green once they're booked. A signed
// one has its rival's color and height.
pub fn draw_heart(pen: Pen, wedding: Wedding, is_raised: Bool) {
  claim figure.calls.size == 1
  claim before figure(_, _, text, _, _, _) {
    if wedding.booking is some(booking) {
      text == "{booking.tiers}"
    } else if wedding.contract is some(contract) {
      text == "{contract.tiers}"
    } else {
      text == "{wedding.wish}"
    }
  }

  tie_heart(pen, wedding.venue, is_raised, () => {
    fill(pen, heart_color(wedding))
    outline(pen, ink, 1.3)
    tiers = wedding.booking?.tiers else wedding.contract?.tiers else wedding.wish
    figure(pen, "white", "{tiers}", 0.0, 0.0, 18)
  })
}

// Next week's hearts are only penciled in.
pub fn draw_diary_heart(pen: Pen, wedding: Wedding, is_raised: Bool) {
  claim figure.calls.size == 1
  claim before figure(_, _, text, _, _, _) { text == "{wedding.wish}" }

  tie_heart(pen, wedding.venue, is_raised, () => {
    fill(pen, cream)
    pen.set_line_dash([3.0, 4.5])
    outline(pen, ink, 2.4)
    pen.set_line_dash(List<F64>())
    figure(pen, ink, "{wedding.wish}", 0.0, 0.0, 18)
  })
}

// Ties a heart to a venue, for `decorate` to fill in.
fn tie_heart(pen: Pen, venue: Address, is_raised: Bool, decorate: fn()) {
  at = heart_position(venue)
  knot = at.toward(position(venue), 0.5)
  line(pen, ink, 1.0, [(at.x, at.y + 16.0), (knot.x, knot.y + 12.0)])
  placed(pen, at, scale: if is_raised { 1.3 } else { 1.0 }, () => {
    pen.begin_path()
    pen.move_to(0, 18)
    pen.bezier_curve_to(-34, -4, -14, -27, 0, -11)
    pen.bezier_curve_to(14, -27, 34, -4, 0, 18)
    outline(pen, "white", 7.0)
    decorate()
  })
}

fn heart_color(wedding: Wedding) -> Str {
  if wedding.contract is some(contract) { return color_of(contract.rival) }
  if wedding.booking is none { "#e8364f" } else { "#3d8d55" }
}

// Blue and violet are alike to some eyes, so a rival's heart has their name over it too.
pub fn draw_signature(pen: Pen, venue: Address, rival: Shop, text: Str) {
  placed(pen, heart_position(venue).plus(0.0, -27.0), scale: 0.8, () => {
    tag(pen, color_of(rival), text, Point(0.0, 0.0))
  })
}

pub fn draw_advice(pen: Pen, streets: [Street], advice: Advice) {
  match advice {
    :ready(delivery) => draw_route(pen, streets, delivery.route, gold)
    :needs_paving(works) => {
      draw_route(pen, streets, works.route, "white")
      for id in works.too_rough { draw_warning(pen, curve_of(streets[id]).at(0.5)) }
    }
    :needs_upgrade => {}
  }
}

pub fn draw_route(pen: Pen, streets: [Street], route: [Int], color: Str) {
  for id in route {
    for at in pearls_along(streets[id]) {
      disc(pen, color, at.x, at.y, 5.5)
      outline(pen, ink, 1.8)
    }

    draw_name(pen, streets[id].from)
    draw_name(pen, streets[id].to)
  }
}

fn draw_warning(pen: Pen, at: Point) {
  placed(pen, at, () => {
    polygon(pen, cream, [(0.0, -17.0), (16.0, 11.0), (-16.0, 11.0)])
    outline(pen, "#d61f2c", 4.0)
    figure(pen, ink, "!", 0.0, 0.0, 16)
  })
}

// Marks a street, and each venue where paving it would raise this shop's limit.
pub fn draw_proposal(pen: Pen, game: Game, id: Int, shop: Shop) {
  claim before tag(_, _, text, at) {
    any venue in venues {
      now = game.bakery(shop).reach(game.streets).at(venue)
      then = game.bakery(shop).reach(with_paved(game.streets, id)).at(venue)
      now != then and text == "{now} → {then}" and identical(at, position(venue).plus(0.0, -14.0))
    }
  }

  draw_route(pen, game.streets, [id], "#ff8a3d")
  before = game.bakery(shop).reach(game.streets)
  after = game.bakery(shop).reach(with_paved(game.streets, id))
  for venue in venues {
    if after.at(venue) == before.at(venue) { continue }
    tag(
      pen,
      color_of(shop),
      "{before.at(venue)} → {after.at(venue)}",
      position(venue).plus(0.0, -14.0),
    )
  }
}

pub fn draw_street_name(pen: Pen, streets: [Street], id: Int) {
  street = streets[id]
  draw_route(pen, streets, [id], "#ffffff66")
  tag(pen, ink, "{street.name} · {street.surface.name}", curve_of(street).at(0.5).plus(0.0, -28.0))
}
