// Where things lie on the map, in the map's own units.
import math { tau }
import ../rules/streets { Street }
import ../rules/town { Address, Shop }

pub const map_width = 1100.0
pub const map_height = 780.0

pub data Point { x: F64, y: F64 }

pub fn Point.new(x: F64, y: F64) -> Point { Point { x, y } }

pub fn Point.plus(self, right: F64, down: F64) -> Point { Point(@x + right, @y + down) }

pub fn Point.distance(self, other: Point) -> F64 { (@x - other.x).hypot(@y - other.y) }

pub fn Point.toward(self, other: Point, fraction: F64) -> Point {
  @plus((other.x - @x) * fraction, (other.y - @y) * fraction)
}

pub fn position(address: Address) -> Point { Point(F64(address.x), F64(address.y)) }

// A heart floats to the right of its venue, unless it would hide a street there.
pub fn heart_position(venue: Address) -> Point {
  is_on_left = venue is :belfry | :dairy | :guildhall | :market | :windmill | :tithe_barn
    | :orangery | :wine_press | :old_baths
  position(venue).plus(if is_on_left { -38.0 } else { 38.0 }, -44.0)
}

// The middle of the disc that has this shop's limit.
pub fn limit_position(address: Address, shop: Shop) -> Point {
  right = match shop {
    :bruno => -21.0
    :you => 0.0
    :odile => 21.0
  }

  position(address).plus(right, 13.0)
}

// A street's line on the map, which is a quadratic curve.
pub data Curve { start: Point, control: Point, end: Point }

// Each street bows a little to one side, always by the same amount.
pub fn curve_of(street: Street) -> Curve {
  (start, end) = (position(street.from), position(street.to))
  bow = F64((Int(street.from) * 3 + Int(street.to)) % 5 - 2) * 0.06
  control = start.toward(end, 0.5).plus((start.y - end.y) * bow, (end.x - start.x) * bow)
  Curve { start, control, end }
}

pub fn Curve.at(self, fraction: F64) -> Point {
  @start.toward(@control, fraction).toward(@control.toward(@end, fraction), fraction)
}

pub fn Curve.heading(self, fraction: F64) -> F64 {
  (behind, ahead) = (@start.toward(@control, fraction), @control.toward(@end, fraction))
  (ahead.y - behind.y).atan2(ahead.x - behind.x)
}

pub fn Curve.distance(self, point: Point) -> F64 {
  var nearest = F64.infinity()
  for step in 0..=24 {
    nearest = min(nearest, @at(F64(step) / 24.0).distance(point))
  }

  nearest
}

// A route is piped on in pearls, which stop short of each address and its limits.
pub fn pearls_along(street: Street) -> List<Point> {
  curve = curve_of(street)
  length = curve.start.distance(curve.end)
  each_side = ((length / 2.0 - 30.0) / 12.0).to_int_clamped(0, 100)
  limits = Shop.all.flat_map(shop => [street.from, street.to].map(end => limit_position(end, shop)))
  List
    .filled_by(2 * each_side + 1, step => curve.at(0.5 + F64(step - each_side) * 12.0 / length))
    .filter(pearl => limits.all(limit => limit.distance(pearl) >= 15.0))
}

// The corners of an address's plot, which is the land nearby that's closer to it than to any other.
pub fn plot_of(address: Address) -> List<Point> {
  center = position(address)
  var corners = List.filled_by(10, corner => {
    angle = F64(corner) * tau / 10.0
    center.plus(108.0 * angle.cos(), 88.0 * angle.sin())
  })

  for other in Address.all {
    if other != address { corners = nearer_part(corners, center, position(other)) }
  }

  corners
}

// Cuts a polygon along the line midway between two points, less a margin for a hedge.
fn nearer_part(corners: [Point], own: Point, other: Point) -> List<Point> {
  var kept = List<Point>()
  for index, corner in corners {
    next = corners[(index + 1) % corners.size]
    (here, there) = (past_hedge(corner, own, other), past_hedge(next, own, other))
    if here <= 0.0 { kept.push(corner) }
    if (here <= 0.0) != (there <= 0.0) { kept.push(corner.toward(next, here / (here - there))) }
  }

  kept
}

fn past_hedge(point: Point, own: Point, other: Point) -> F64 {
  gap = own.distance(other)
  along = ((point.x - own.x) * (other.x - own.x) + (point.y - own.y) * (other.y - own.y)) / gap
  along - (gap / 2.0 - 2.5)
}
