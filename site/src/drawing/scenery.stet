// The sky, the hill, the sea and the cottages, none of which affects the game.
import browser
import random
import ../rules/streets { Street }
import ../rules/town { Address }
import ./geometry { Point, curve_of, map_height, map_width, position }
import ./shapes { Pen, blob, box, cream, disc, line, outline, oval, placed, polygon }

const grass = "#a9c487"

const hill: List<Point> = points([
  (-80.0, 440.0), (70.0, 340.0), (175.0, 238.0), (320.0, 150.0), (450.0, 88.0), (590.0, 80.0),
  (790.0, 145.0), (925.0, 238.0), (1060.0, 335.0), (1180.0, 420.0), (1180.0, 690.0),
  (1040.0, 735.0), (880.0, 715.0), (560.0, 752.0), (260.0, 735.0), (-80.0, 690.0),
])

const far_hills: List<Point> = points([
  (-120.0, 330.0), (70.0, 170.0), (300.0, 330.0), (800.0, 280.0), (985.0, 150.0), (1220.0, 340.0),
  (1220.0, 600.0), (-120.0, 600.0),
])

fn points(pairs: [(F64, F64)]) -> List<Point> { pairs.map(((x, y)) => Point(x, y)) }

// Whatever `draw_ground` draws is kept to the hillside.
pub fn draw_landscape(pen: Pen, draw_ground: fn()) {
  draw_sky(pen)
  blob(pen, "#bfd6c4", far_hills, 90.0)
  draw_sea(pen)

  blob(pen, grass, hill, 80.0)
  outline(pen, "#86a868", 14.0)
  pen.save()
  pen.clip()
  draw_ground()
  pen.restore()
}

fn draw_sky(pen: Pen) {
  sky = pen.create_linear_gradient(0, 0, 0, 320)
  sky.add_color_stop(0, "#a9d6e8")
  sky.add_color_stop(1, "#fdf1d8")
  pen.fill_style = sky
  pen.fill_rect(0, 0, map_width, map_height)
  disc(pen, "#fff6d566", 985.0, 85.0, 52.0)
  disc(pen, "#fff0b8", 985.0, 85.0, 34.0)
  for (x, y, scale) in [
    (105.0, 105.0, 1.2), (290.0, 55.0, 0.8), (800.0, 55.0, 0.7), (1020.0, 120.0, 0.9),
  ] {
    placed(pen, Point(x, y), scale: scale, () => draw_cloud(pen))
  }
}

fn draw_cloud(pen: Pen) {
  box(pen, "white", -52.0, -8.0, 104.0, 22.0, 11.0)
  disc(pen, "white", -14.0, -11.0, 21.0)
  disc(pen, "white", 16.0, -6.0, 16.0)
}

fn draw_sea(pen: Pen) {
  box(pen, "#7dbfd1", 0.0, 600.0, map_width, 180.0)
  for wave in 0..22 {
    (x, y) = (F64(wave * 51), F64(735 + wave * 17 % 40))
    line(pen, "#c4e6ec", 2.0, [(x, y), (x + 7.0, y - 2.0), (x + 14.0, y), (x + 21.0, y - 2.0)])
  }

  for (x, y) in [(70.0, 760.0), (160.0, 770.0), (880.0, 765.0)] {
    placed(pen, Point(x, y), () => draw_boat(pen))
  }
}

fn draw_boat(pen: Pen) {
  polygon(pen, "#8a4b35", [(-15.0, -3.0), (15.0, -3.0), (9.0, 4.0), (-10.0, 4.0)])
  polygon(pen, cream, [(0.0, -28.0), (12.0, -5.0), (0.0, -5.0)])
  polygon(pen, "#f4b942", [(-2.0, -22.0), (-2.0, -5.0), (-11.0, -5.0)])
}

// Scatters cottages and trees wherever they won't hide a street or an address.
pub fn draw_cottages(pen: Pen, streets: [Street]) {
  curves = streets.map(curve_of)
  var rng = random.new(7)
  for y in 130..700 by 25 {
    for x in 20..1090 by 27 {
      at = Point(F64(x + rng.below(9)), F64(y + rng.below(9)))
      kind = rng.below(11)
      if is_spare_land(at) and curves.all(curve => curve.distance(at.plus(0.0, -7.0)) > 23.0) {
        placed(pen, at, () => draw_cottage_or_tree(pen, kind))
      }
    }
  }
}

fn is_spare_land(at: Point) -> Bool {
  is_below_skyline = at.y > 75.0 + (at.x - 545.0).abs() * 0.6
  is_below_skyline
    and Address.all.all(address => position(address).plus(0.0, 12.0).distance(at) > 54.0)
}

fn draw_cottage_or_tree(pen: Pen, kind: Int) {
  if kind >= 6 { return }
  oval(pen, "#43282b22", 2.0, 0.0, 11.0, 3.0)
  match kind {
    0 => oval(pen, "#5f8f5b", 0.0, -10.0, 4.5, 11.0)
    1 | 2 => {
      box(pen, "#8a6240", -1.0, -6.0, 2.0, 6.0)
      disc(pen, "#7fa968", 0.0, -11.0, 7.5)
      disc(pen, "#9bc07f", -2.0, -13.0, 4.0)
    }
    else => {
      box(pen, if kind == 3 { "#f6dfae" } else { cream }, -7.0, -10.0, 14.0, 10.0)
      polygon(pen, "#d4825c", [(-9.0, -9.0), (-5.0, -16.0), (5.0, -16.0), (9.0, -9.0)])
      box(pen, "#9a7668", -4.0, -6.0, 3.0, 6.0)
      box(pen, "#9a7668", 2.0, -6.0, 3.0, 3.0)
    }
  }
}
