// How the player's offer for a wedding stands against those of the rivals.
import ./carts { Tiers }
import ./reach { Limit, Reach }
import ./town { Shop, rivals }
import ./weddings { Booking, Wedding }

// Every shop's reach, as the town stands.
pub data Survey { you: Reach, bruno: Reach, odile: Reach }

pub fn Survey.of(self, shop: Shop) -> read Reach {
  match shop {
    :you => @you
    :bruno => @bruno
    :odile => @odile
  }
}

// How many tiers the shop would offer this couple, which is 0 if it has nothing they'd accept.
pub fn Survey.offer(self, shop: Shop, wedding: Wedding) -> Limit {
  wedding.offer(@of(shop).at(wedding.venue)) else 0
}

// The rival with the taller offer.
pub fn Survey.challenger(self, wedding: Wedding) -> Shop {
  if @offer(:odile, wedding) > @offer(:bruno, wedding) { :odile } else { :bruno }
}

// The contract that the couple would sign with the player. They refuse a cake that's taller than
// they wished for or than can arrive, and one that's shorter than a rival's.
pub fn Survey.quote(self, wedding: Wedding, tiers: Tiers) -> Booking? {
  claim if result is some(booking) { booking.tiers == tiers <= @you.at(wedding.venue) }

  to_match = @offer(@challenger(wedding), wedding)
  if not to_match <= tiers <= @offer(:you, wedding) or wedding.offer(tiers) is none { return none }
  Booking { tiers, fee: wedding.fee(tiers, tiers == to_match) }
}

pub fn Survey.can_win(self, wedding: Wedding) -> Bool {
  Tiers.of(@offer(:you, wedding)) is some(tiers) and @quote(wedding, tiers) is not none
}
