// The weddings that are announced each week, and what their cakes are worth.
import random
import ./bakeries { Pounds }
import ./carts { Tiers, most_tiers }
import ./reach { Limit }
import ./town { Address, Shop, venues }

pub const last_week = 12
const weddings_a_week = 6

pub type Week = Int where 1 <= it <= last_week

// The cake that the player has agreed to bring. Its fee stays as it was agreed.
pub data Booking { tiers: Tiers, fee: Pounds }

// What a rival has signed for, in a cutthroat season.
pub data Contract { rival: Shop, tiers: Tiers, fee: Pounds }

// `wish` is the tallest cake that the couple will pay for.
pub data Wedding {
  couple: Text,
  key venue: Address,
  wish: Tiers,
  is_grand: Bool = false,
  booking: Booking? = none,
  contract: Contract? = none,
}

// The season ends with this wedding, where nothing under seven tiers will do.
pub const grand_wedding = Wedding {
  couple: "The Countess & Lord Fig",
  venue: :castle,
  wish: most_tiers,
  is_grand: true,
}

pub const grand_fee = 4000

pub table list_price(tiers: Tiers) -> Pounds {
  1    => 30
  2    => 60
  3    => 120
  4    => 200
  5    => 320
  6    => 520
  else => 1000
}

// How a cake compares with the tallest that another shop could bring. Couples haggle accordingly,
// and pay this percentage of the full fee.
pub table Standing | percent: Int {
  tallest          | 100
  matched          | 75
  beaten           | 50
}

pub fn standing(tiers: Tiers, other_offer: Limit) -> Standing {
  if tiers > other_offer { :tallest } else if tiers == other_offer { :matched } else { :beaten }
}

// What the couple pay for this cake when no other shop can match it.
pub fn Wedding.full_fee(self, tiers: Tiers) -> Pounds {
  if @is_grand { grand_fee } else { list_price(tiers) * @venue.neighborhood.generosity / 100 }
}

pub fn Wedding.fee(self, tiers: Tiers, other_offer: Limit) -> Pounds {
  @full_fee(tiers) * standing(tiers, other_offer).percent / 100
}

// A couple takes any cake up to their wish, but the Countess takes only what she wished for.
pub spec fn would_take(wedding: Wedding, tiers: Tiers) -> Bool {
  if wedding.is_grand { tiers == wedding.wish } else { tiers <= wedding.wish }
}

// The cake that a shop would offer, given its tier limit at the venue. It's 0 if the shop has
// nothing that the couple would accept.
pub fn Wedding.offer(self, limit: Limit) -> Limit {
  if @is_grand and limit < @wish { 0 } else { min(limit, @wish) }
}

// A move names a wedding by its venue, so no two of a week's weddings may share one.
pub spec fn have_own_venues(weddings: [Wedding]) -> Bool {
  weddings.all_distinct(wedding => wedding.venue)
}

// Couples want taller cakes as the season goes on.
pub fn announce(seed: Int, week: Week) -> List<Wedding> {
  claim every wedding in result { wedding.booking is none and wedding.contract is none }
  claim have_own_venues(result)

  var rng = random.stream(seed, week)
  var weddings: List<Wedding> = if week == last_week { [grand_wedding] } else { [] }
  free_venues = venues.filter(venue => weddings.all(wedding => wedding.venue != venue))
  names = rng.sample(first_names, 2 * weddings_a_week)

  // A sample only promises different positions, so the town has to list each venue once.
  prove venues.all_distinct(venue => venue)
  chosen = choose_venues(edit rng, free_venues, weddings_a_week - weddings.size)
  for index, venue in chosen {
    invariant every wedding in weddings {
      every later in index..chosen.size { chosen[later] != wedding.venue }
    }

    couple = "{names[2 * index]} & {names[2 * index + 1]}"
    weddings.push(Wedding { couple, venue, wish: min(3 + week / 4 + rng.below(4), most_tiers) })
  }

  weddings
}

fn choose_venues(edit rng: random.Rng, free: [Address], count: Size) -> List<Address> {
  proved require free.all_distinct(venue => venue)
  claim result.all_distinct(venue => venue) and every venue in result { free.has(venue) }

  rng.sample(free, count)
}

const first_names: List<Text> = [
  "Ada", "Amir", "Basil", "Bea", "Cleo", "Cosmo", "Dara", "Edith", "Elio", "Fern", "Felix", "Greta",
  "Gus", "Hana", "Hugo", "Ines", "Ivo", "Jude", "Juno", "Kit", "Lena", "Luca", "Mabel", "Milo",
  "Nell", "Noor", "Olive", "Otto", "Pearl", "Rafa", "Rosa", "Sami", "Tess", "Theo", "Vera", "Wren",
]
