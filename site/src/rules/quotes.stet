// How the player's offer for a wedding stands against those of the rivals.
import ./bakeries { Pounds }
import ./carts { Tiers }
import ./reach { Limit, Reach }
import ./town { Shop }
import ./weddings { Booking, Wedding, would_take }

// Every shop's reach, over the same streets.
pub data Survey { you: Reach, bruno: Reach, odile: Reach }

pub fn Survey.of(self, shop: Shop) -> read Reach {
  match shop {
    :you => @you
    :bruno => @bruno
    :odile => @odile
  }
}

pub fn Survey.offer(self, shop: Shop, wedding: Wedding) -> Limit {
  wedding.offer(@of(shop).at(wedding.venue))
}

// The rival with the taller offer.
pub fn Survey.challenger(self, wedding: Wedding) -> Shop {
  if @offer(:odile, wedding) > @offer(:bruno, wedding) { :odile } else { :bruno }
}

// What the player would be paid for this cake while the rivals have this reach. Paving may extend
// theirs too, so use `forecast` for a cake that can't get there yet.
pub fn Survey.fee(self, wedding: Wedding, tiers: Tiers) -> Pounds {
  if wedding.booking is some(agreed) and agreed.tiers == tiers { return agreed.fee }
  wedding.fee(tiers, @offer(@challenger(wedding), wedding))
}

// The booking that the couple would agree to. There's none for a cake that's taller than they
// wished for, or than can arrive.
pub fn Survey.quote(self, wedding: Wedding, tiers: Tiers) -> Booking? {
  claim if result is some(booking) { booking.tiers == tiers <= @you.at(wedding.venue) }
  claim if tiers == @offer(:you, wedding) { result is not none }
  claim (result is not none) == (tiers <= @you.at(wedding.venue) and would_take(wedding, tiers))

  // No couple pays more than the full fee for a new booking, or less than half of it.
  claim if result is some(booking) and wedding.booking?.tiers != tiers {
    0 < wedding.full_fee(tiers) / 2 <= booking.fee <= wedding.full_fee(tiers)
  }

  // Asking again for the cake that's booked never changes its fee.
  claim if result is not none and wedding.booking?.tiers == tiers { result == wedding.booking }

  if tiers > @offer(:you, wedding) or wedding.offer(tiers) == 0 { return none }
  Booking { tiers, fee: @fee(wedding, tiers) }
}
