// The landmark at each address. Each is drawn standing on the origin.
import browser
import math { tau }
import ../rules/town { Address }
import ./geometry { Point }
import ./shading { color_of }
import ./shapes { Pen, box, cream, disc, ink, line, outline, placed, polygon }

const tile = "#c9603c"
const slate = "#5d6f8a"
const copper = "#5fa391"
const sandstone = "#f3d9a4"
const shadow = "#6b4a45"

pub fn draw_landmark(pen: Pen, address: Address) {
  match address {
    :your_bakery => draw_bakery(pen, color_of(:you))
    :brunos => draw_bakery(pen, color_of(:bruno))
    :odiles => draw_bakery(pen, color_of(:odile))
    :castle => draw_castle(pen)
    :gatehouse => draw_gate(pen, 15.0)
    :lighthouse => draw_lighthouse(pen)
    :windmill => draw_windmill(pen)
    :belfry | :hermitage => draw_tower(pen, 0.0, 18.0, 32.0, tile)
    :sailors_chapel | :abbey | :cloister => draw_church(pen)
    :opera | :observatory | :old_baths | :town_hall => draw_domed_hall(pen)
    :bandstand | :rose_garden => draw_pavilion(pen, copper)
    :market => draw_pavilion(pen, "#f4b942")
    :boathouse | :dairy | :tithe_barn | :wine_press => draw_barn(pen)
    :library | :fish_hall | :orangery => draw_hall(pen, slate)
    :ropeyard | :customs_house | :guildhall | :villa_rosa => draw_hall(pen, tile)
  }
}

fn wall(pen: Pen, color: Str, x: F64, width: F64, height: F64) {
  box(pen, color, x - width / 2.0, -height, width, height)
  outline(pen, ink, 1.2)
}

fn roof(pen: Pen, color: Str, corners: [(F64, F64)]) {
  polygon(pen, color, corners)
  outline(pen, ink, 1.2)
}

fn arch(pen: Pen, x: F64, y: F64) { box(pen, shadow, x - 2.5, y, 5.0, 9.0, 2.0) }

fn draw_hall(pen: Pen, roof_color: Str) {
  wall(pen, cream, 0.0, 42.0, 20.0)
  roof(pen, roof_color, [(-25.0, -20.0), (-16.0, -33.0), (16.0, -33.0), (25.0, -20.0)])
  for x in [-13.0, 0.0, 13.0] { arch(pen, x, -15.0) }
}

fn draw_tower(pen: Pen, x: F64, width: F64, height: F64, roof_color: Str) {
  eaves = width / 2.0 + 3.0
  wall(pen, sandstone, x, width, height)
  roof(pen, roof_color, [(x - eaves, -height), (x, -height - 17.0), (x + eaves, -height)])
  arch(pen, x, 5.0 - height)
}

fn draw_church(pen: Pen) {
  placed(pen, Point(6.0, 0.0), scale: 0.8, () => draw_hall(pen, slate))
  draw_tower(pen, -15.0, 14.0, 30.0, slate)
}

fn draw_domed_hall(pen: Pen) {
  line(pen, ink, 1.5, [(0.0, -36.0), (0.0, -44.0)])
  disc(pen, copper, 0.0, -23.0, 15.0)
  outline(pen, ink, 1.2)
  wall(pen, cream, 0.0, 44.0, 19.0)
  roof(pen, sandstone, [(-25.0, -19.0), (0.0, -27.0), (25.0, -19.0)])
  for x in [-15.0, -5.0, 5.0, 15.0] { arch(pen, x, -14.0) }
}

fn draw_pavilion(pen: Pen, roof_color: Str) {
  for x in [-17.0, -6.0, 6.0, 17.0] { wall(pen, cream, x, 4.0, 20.0) }
  roof(pen, roof_color, [(-24.0, -19.0), (-8.0, -27.0), (0.0, -37.0), (8.0, -27.0), (24.0, -19.0)])
}

fn draw_barn(pen: Pen) {
  roof(pen, "#d99a5b", [(-18.0, 0.0), (-18.0, -19.0), (0.0, -34.0), (18.0, -19.0), (18.0, 0.0)])
  line(pen, "#8a4b35", 4.5, [(-22.0, -17.0), (0.0, -35.0), (22.0, -17.0)])
  wall(pen, shadow, 0.0, 14.0, 14.0)
  disc(pen, cream, 0.0, -23.0, 3.0)
}

fn draw_gate(pen: Pen, half_width: F64) {
  wall(pen, cream, 0.0, 2.0 * half_width, 22.0)
  box(pen, shadow, -6.0, -16.0, 12.0, 19.0, 6.0)
  for x in [-half_width, half_width] { draw_tower(pen, x, 13.0, 29.0, slate) }
}

fn draw_castle(pen: Pen) {
  line(pen, ink, 1.2, [(0.0, -78.0), (0.0, -98.0)])
  roof(pen, "#f4b942", [(0.0, -98.0), (18.0, -93.0), (0.0, -88.0)])
  for x in [-21.0, 21.0] { draw_tower(pen, x, 17.0, 48.0, slate) }
  draw_tower(pen, 0.0, 25.0, 66.0, slate)
  draw_gate(pen, 40.0)
}

fn draw_lighthouse(pen: Pen) {
  wall(pen, "#ffe27a", 0.0, 10.0, 46.0)
  roof(pen, tile, [(-8.0, -46.0), (0.0, -54.0), (8.0, -46.0)])
  roof(pen, cream, [(-11.0, 0.0), (-7.0, -37.0), (7.0, -37.0), (11.0, 0.0)])
  roof(pen, tile, [(-9.5, -14.0), (-8.3, -25.0), (8.3, -25.0), (9.5, -14.0)])
}

fn draw_windmill(pen: Pen) {
  roof(pen, sandstone, [(-13.0, 0.0), (-8.0, -30.0), (0.0, -37.0), (8.0, -30.0), (13.0, 0.0)])
  for sail in 0..4 {
    turn = (F64(sail) + 0.4) * tau / 4.0
    placed(pen, Point(0.0, -30.0), turn: turn, () => wall(pen, cream, 3.0, 6.0, 25.0))
  }
}

fn draw_bakery(pen: Pen, color: Str) {
  wall(pen, tile, 13.0, 7.0, 47.0)
  wall(pen, cream, 0.0, 46.0, 29.0)
  roof(pen, color, [(-27.0, -29.0), (-17.0, -42.0), (17.0, -42.0), (27.0, -29.0)])
  box(pen, "#ffd980", -18.0, -17.0, 36.0, 13.0)
  for stripe in 0..7 {
    box(
      pen,
      if stripe % 2 == 0 { color } else { "white" },
      F64(stripe) * 7.0 - 24.5,
      -25.0,
      7.0,
      11.0,
      2.5,
    )
  }
}
