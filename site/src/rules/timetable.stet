// Where each cart is at each minute of the wedding day.
import ./deliveries { Delivery }
import ./streets { Street }
import ./town { Shop }

// A cart stays at a wedding for this long before its next cake sets out.
pub const cheering_minutes = 5.0

pub data Run { delivery: Delivery, departs: F64 }

pub fn Run.arrives(self) -> F64 { @departs + F64(@delivery.minutes) }

pub fn schedule(deliveries: [Delivery]) -> List<Run> {
  var runs = List<Run>()
  for delivery in deliveries {
    departs = last_minute(runs.filter(run => run.delivery.shop == delivery.shop))
    runs.push(Run { delivery, departs })
  }

  runs
}

pub fn last_minute(runs: [Run]) -> F64 {
  var last = 0.0
  for run in runs { last = max(last, run.arrives() + cheering_minutes) }
  last
}

pub fn current_run(runs: [Run], shop: Shop, minute: F64) -> Run? {
  runs.last_where(run => run.delivery.shop == shop and run.departs <= minute)
}

// `fraction` is measured from the street's `from` end, whichever way the cart is going.
pub data Spot { street: Street, fraction: F64, is_heading_left: Bool }

// This is none once the cake has arrived.
pub fn Run.spot_at(self, streets: [Street], minute: F64) -> Spot? {
  var corner = @delivery.shop.home, elapsed = minute - @departs
  for id in @delivery.route {
    street = streets[id]
    (next, progress) = (street.other_end(corner), elapsed / F64(street.minutes()))
    if progress < 1.0 {
      fraction = if corner == street.from { progress } else { 1.0 - progress }
      return Spot { street, fraction, is_heading_left: next.x < corner.x }
    }

    corner = next
    elapsed -= F64(street.minutes())
  }

  none
}
