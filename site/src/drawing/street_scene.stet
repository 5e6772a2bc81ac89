// A close view of a cart from the side, with the street passing behind it.
import browser
import ./cart_picture { Ride, draw_cart }
import ./geometry { Point }
import ./roads { bed_color, draw_row, row_spacing }
import ./shapes { Pen, box, placed, polygon }

pub const scene_width = 360.0
const ground = 184.0
const house_width = 74.0
const house_colors: List<Text> = ["#f8e3c0", "#f6d5cb", "#e0e8d0", "#fdf3de", "#e3dcea"]

pub fn draw_street_scene(pen: Pen, ride: Ride) {
  box(pen, "#cfe7ee", 0.0, 0.0, scene_width, ground)

  // The houses are further off, so they pass more slowly than the stones.
  for (number, x) in passing(ride.distance * 0.5, house_width) {
    placed(pen, Point(x, ground), () => draw_house(pen, number))
  }

  box(pen, bed_color(ride.surface), 0.0, ground - 4.0, scene_width, 30.0)
  for (number, x) in passing(ride.distance, 2.0 * row_spacing(ride.surface)) {
    chance = (F64(number) * 0.618).floor_mod(1.0)
    placed(pen, Point(x, ground + 11.0), scale: 2.0, () => draw_row(pen, ride.surface, chance))
  }

  placed(pen, Point(135.0, ground + 8.0), () => draw_cart(pen, ride))
}

// The number and the position of each thing in an endless row that's in view.
fn passing(distance: F64, spacing: F64) -> List<(Int, F64)> {
  first = (distance / spacing).to_int_clamped(0, 1_000_000)
  count = (scene_width / spacing).to_int_clamped(0, 100) + 3
  List.filled_by(count, index => (first + index, F64(first + index) * spacing - distance))
}

fn draw_house(pen: Pen, number: Int) {
  height = F64(96 + number * 7 % 4 * 13)
  box(pen, house_colors[number % house_colors.size], 0.0, -height, house_width + 0.5, height)
  polygon(pen, "#e5b39a", [
    (-2.0, -height),
    (house_width / 2.0, -height - 26.0),
    (house_width + 2.0, -height),
  ])
  for x in [14.0, 46.0] {
    for y in [16.0, 54.0] { box(pen, "#c5d3d8", x, y - height, 14.0, 22.0, 4.0) }
  }
}
