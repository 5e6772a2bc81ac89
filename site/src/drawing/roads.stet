// Draws a street so that its surface can be told at a glance.
import browser
import random
import ../rules/carts { Surface }
import ./geometry { Curve }
import ./shapes { Pen, box, cream, oval, placed, polygon, trace_curve }

pub table bed_color(surface: Surface) -> Str {
  :rubble     => "#b08d57"
  :cobbles    => "#6f6a6b"
  :brick      => "#e8c3a0"
  :flagstones => "#8c9aa3"
  :paved      => "#3b2a30"
}

// The distance from one row of stones to the next.
pub table row_spacing(surface: Surface) -> F64 {
  :rubble     => 7.0
  :cobbles    => 5.5
  :brick      => 8.0
  :flagstones => 13.0
  :paved      => 16.0
}

pub fn draw_road(pen: Pen, curve: Curve, surface: Surface) {
  trace_curve(pen, if surface == :paved { cream } else { "#6b514566" }, 18.0, curve)
  trace_curve(pen, bed_color(surface), 15.0, curve)

  rows = (curve.start.distance(curve.end) / row_spacing(surface)).to_int_clamped(1, 500)
  var rng = random.new(rows)
  for row in 0..=rows {
    fraction = F64(row) / F64(rows)
    chance = rng.float()
    placed(
      pen,
      curve.at(fraction),
      turn: curve.heading(fraction),
      () => draw_row(pen, surface, chance),
    )
  }
}

// Draws one row of stones across a street that runs to the right. `chance` makes each differ.
pub fn draw_row(pen: Pen, surface: Surface, chance: F64) {
  match surface {
    :rubble => {
      y = chance * 11.0 - 5.5
      polygon(pen, "#5e4630", [(-3.0, y + 2.0), (-1.0, y - 3.0), (3.0, y - 1.0), (2.0, y + 3.0)])
      oval(pen, "#e0c795", 2.0, -y, 1.5, 1.3)
    }
    :cobbles => for (x, y) in [(0.0, -4.8), (2.7, 0.0), (0.0, 4.8)] {
      oval(pen, if chance * 14.0 < y + 7.0 { "#c4c0bd" } else { "#a6a2a2" }, x, y, 2.3, 2.1)
    }
    :brick => for (x, y) in [(-4.0, -7.0), (-1.0, -2.1), (-4.0, 2.8)] {
      box(pen, if chance * 14.0 < y + 9.0 { "#c8703f" } else { "#d6854f" }, x, y, 7.0, 4.1)
    }
    :flagstones =>
      box(pen, if chance < 0.5 { "#f2f5f4" } else { "#dce4e6" }, -6.0, -6.8, 12.0, 13.6, 1.5)
    :paved => box(pen, "#f6dfae", -3.5, -0.8, 7.0, 1.6, 0.8)
  }
}
