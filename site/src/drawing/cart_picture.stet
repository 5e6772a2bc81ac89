// A donkey cart with its driver and cake. It faces right, and its wheel stands on the origin.
import browser
import math { tau }
import ../rules/carts { Cart, Driver, Springs, Surface }
import ../rules/town { Shop }
import ./geometry { Point }
import ./shading { color_of, shade }
import ./shapes { Pen, box, cream, disc, gold, ink, line, outline, oval, placed, polygon }

const wood = "#8a5a3b"
const skin = "#f0c19c"
const donkey_gray = "#9b918d"
const donkey_dark = "#6f6562"

// `distance` is how far the cart has rolled, which turns the wheel and times the bumps.
pub data Ride { shop: Shop, cart: Cart, tiers: Int, surface: Surface, distance: F64 = 0.0 }

pub fn draw_cart(pen: Pen, ride: Ride) {
  shake = F64(7 - ride.cart.carries(ride.surface)) + 0.3
  bounce = (ride.distance / 7.0).sin() * shake * 0.45
  draw_donkey(pen, ride.distance / 14.0, color_of(ride.shop))
  line(pen, wood, 3.0, [(48.0, -52.0 + bounce), (112.0, -40.0)])
  draw_springs(pen, ride.cart.springs, bounce)
  placed(pen, Point(0.0, -58.0 + bounce), () => {
    placed(
      pen,
      Point(-16.0, 0.0),
      () => draw_cake(pen, ride.shop, ride.tiers, (ride.distance / 17.0).sin() * shake * 0.012),
    )
    placed(pen, Point(38.0, 0.0), () => draw_driver(pen, ride.cart.driver))
    box(pen, color_of(ride.shop), -54.0, 0.0, 108.0, 11.0, 3.0)
    outline(pen, ink, 1.5)
    line(pen, gold, 1.2, [(-47.0, 5.5), (47.0, 5.5)])
  })

  draw_wheel(pen, ride.distance / 20.0)
}

// Each tier leans a little further than the one below it.
pub fn draw_cake(pen: Pen, shop: Shop, tiers: Int, lean: F64) {
  pen.save()
  for tier in 0..tiers {
    half = 32.0 - 3.8 * F64(tier)
    pen.rotate(lean)
    pen.translate(0, -14)
    box(pen, shade(shop, 5), -half, 0.0, 2.0 * half, 14.0, 3.0)
    outline(pen, ink, 1.3)
    box(pen, "white", 0.7 - half, 0.7, 2.0 * half - 1.4, 4.5, 2.0)
    drips = 8 - tier
    for drip in 0..drips {
      disc(pen, "white", (F64(drip) + 0.5 - F64(drips) / 2.0) * 7.7, 5.0, 3.8)
    }
  }

  disc(pen, "#d61f2c", 0.0, -4.0, 4.5)
  outline(pen, ink, 1.3)
  pen.restore()
}

fn draw_wheel(pen: Pen, turn: F64) {
  for spoke in 0..4 {
    placed(pen, Point(0.0, -21.0), turn: turn + F64(spoke) * tau / 8.0, () => line(pen, wood, 2.2, [
      (-19.0, 0.0), (19.0, 0.0),
    ]))
  }

  disc(pen, "transparent", 0.0, -21.0, 19.5)
  outline(pen, ink, 4.0)
  disc(pen, gold, 0.0, -21.0, 4.0)
}

fn draw_springs(pen: Pen, springs: Springs, bounce: F64) {
  top = bounce - 48.0
  line(pen, wood, 4.0, [(-42.0, -27.0), (42.0, -27.0)])
  for x in [-36.0, 36.0] {
    match springs {
      :bare_axle => line(pen, wood, 6.0, [(x, -28.0), (x, top)])
      :leaf => {
        oval(pen, "transparent", x, (top - 29.0) / 2.0, 15.0, (-31.0 - top) / 2.0)
        outline(pen, "#5d6f8a", 3.0)
      }
      :coil => for turn in 0..5 {
        oval(pen, "transparent", x, -31.0 + (top + 32.0) * F64(turn) / 4.0, 8.0, 2.2)
        outline(pen, "#c98f1c", 1.8)
      }
    }
  }
}

fn draw_driver(pen: Pen, driver: Driver) {
  line(pen, ink, 0.9, [(17.0, -12.0), (60.0, 2.0), (100.0, 3.0)])
  box(pen, cream, -9.0, -26.0, 18.0, 28.0, 7.0)
  outline(pen, ink, 1.3)
  line(pen, skin, 4.5, [(1.0, -18.0), (8.0, -11.0), (17.0, -12.0)])
  disc(pen, skin, 1.0, -33.0, 8.5)
  disc(pen, ink, 5.0, -33.0, 1.2)
  match driver {
    :pip => polygon(pen, "#3d8d55", [(-8.0, -36.0), (-5.0, -44.0), (6.0, -44.0), (15.0, -37.0)])
    :marta => {
      oval(pen, "#a8482a", -1.0, -39.0, 9.5, 4.5)
      disc(pen, "#a8482a", -10.0, -38.0, 5.5)
    }
    :anselm => {
      oval(pen, "#d8d3d0", 4.0, -25.0, 6.0, 6.0)
      box(pen, ink, -6.0, -55.0, 14.0, 17.0, 1.0)
      line(pen, ink, 2.5, [(-10.0, -38.0), (12.0, -38.0)])
    }
  }
}

fn draw_donkey(pen: Pen, stride: F64, blanket: Str) {
  for leg, x in [82.0, 87.0, 110.0, 115.0] {
    swing = stride.sin() * if leg % 2 == 0 { 8.0 } else { -8.0 }
    line(pen, donkey_dark, 5.0, [(x, -28.0), (x + swing * 0.8, -14.0), (x + swing, -2.0)])
  }

  line(pen, donkey_dark, 3.0, [(77.0, -43.0), (70.0, -36.0), (69.0, -25.0)])
  oval(pen, donkey_gray, 99.0, -37.0, 25.0, 14.0)
  line(pen, donkey_gray, 15.0, [(116.0, -41.0), (127.0, -60.0), (138.0, -54.0)])
  oval(pen, donkey_dark, 120.0, -73.0, 3.0, 10.0)
  oval(pen, donkey_gray, 126.0, -75.0, 3.2, 10.0)
  disc(pen, "#e6dcd5", 141.0, -52.5, 7.0)
  disc(pen, ink, 131.0, -60.0, 1.5)
  box(pen, blanket, 89.0, -52.0, 21.0, 17.0, 4.0)
}
