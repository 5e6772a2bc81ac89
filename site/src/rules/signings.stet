// Which wedding a rival signs as a week of a cutthroat season begins.
import ./bakeries { Bakery, Pounds }
import ./carts { Tiers }
import ./deliveries { Delivery, deliver, is_well_driven }
import ./paving { with_all_paved }
import ./reach { arrives_whole, is_possible, is_quickest, minutes_along, quickest_route }
import ./rivals { reserve }
import ./roadworks { cheapest_cure, is_cure, price_of_all }
import ./routes { Route }
import ./streets { Street }
import ./town { Address, Shop }
import ./weddings { Wedding, would_take }

pub data Cake { tiers: Tiers, minutes: Int }

// The tallest cake that this shop could bring, up to the couple's wish, by its quickest route.
pub fn best_cake(streets: [Street], bakery: Bakery, wedding: Wedding) -> Cake? {
  claim is_best_cake(result, streets, bakery, wedding)

  tiers = try Tiers.of(wedding.offer(bakery.reach(streets).at(wedding.venue)))
  found = quickest_route(streets, bakery.trip(tiers, wedding.venue)) else never
  Cake { tiers, minutes: found.cost }
}

pub spec fn is_best_cake(best: Cake?, streets: [Street], bakery: Bakery, wedding: Wedding) -> Bool {
  (every tiers: Tiers {
    if would_take(wedding, tiers) and is_possible(streets, bakery.trip(tiers, wedding.venue)) {
      best is some(cake) and tiers <= cake.tiers
    }
  })
    and if best is some(cake) {
      would_take(wedding, cake.tiers) and any route: Route {
        is_quickest(streets, bakery.trip(cake.tiers, wedding.venue), route)
          and cake.minutes == minutes_along(streets, route)
      }
    }
}

// `theirs` and `yours` are the two cakes that were compared, once the streets in `paved` were.
pub data Signing { theirs: Delivery, yours: Cake?, paved: List<Int>, bill: Pounds }

pub fn signer_at(venue: Address, signings: [Signing]) -> Shop? {
  signings.first_where(signing => signing.theirs.wedding.venue == venue)?.theirs.shop
}

// The highest fee wins, then the smallest bill, and then the earliest in the list.
pub fn choose_signing(
  streets: [Street],
  rival: Bakery,
  you: Bakery,
  weddings: [Wedding],
) -> Signing? {
  claim if result is some(signing) {
    weddings.has(signing.theirs.wedding) and is_fair(signing, streets, rival, you)
  }

  var best: Signing? = none
  for wedding in weddings {
    if wedding.is_grand or wedding.contract is not none { continue }
    for tiers in 1..=wedding.wish {
      signing = bid(streets, rival, you, wedding, tiers) else continue
      if best is some(leader) and signing.appeal() <= leader.appeal() { continue }
      best = signing
    }
  }

  best
}

fn Signing.appeal(self) -> (Int, Int) { (@theirs.fee, -@bill) }

// This is none if the rival can't get that cake there, or it wouldn't beat the player's.
fn bid(streets: [Street], rival: Bakery, you: Bakery, wedding: Wedding, tiers: Tiers) -> Signing? {
  proved require tiers <= wedding.wish and not wedding.is_grand and wedding.contract is none
  claim if result is some(signing) {
    signing.theirs.wedding == wedding and is_fair(signing, streets, rival, you)
  }

  // A cake that can already arrive is cured by paving nothing, for nothing.
  works = try cheapest_cure(streets, rival.trip(tiers, wedding.venue))
  if works.price > 0 and works.price > rival.purse - reserve { return none }

  paved = with_all_paved(streets, works.too_rough)
  theirs = deliver(paved, rival, wedding, tiers, wedding.full_fee(tiers))
  yours = best_cake(paved, you, wedding)
  if yours is some(cake) and (tiers, cake.minutes) <= (cake.tiers, theirs.minutes) { return none }
  Signing { theirs, yours, paved: works.too_rough, bill: works.price }
}

// All that has to be true of a signing, given the streets and the two shops as they were before it.
pub spec fn is_fair(signing: Signing, streets: [Street], rival: Bakery, you: Bakery) -> Bool {
  (theirs, wedding) = (signing.theirs, signing.theirs.wedding)
  paved = with_all_paved(streets, signing.paved)
  not wedding.is_grand
    and wedding.contract is none
    and would_take(wedding, theirs.tiers)
    and theirs.fee == wedding.full_fee(theirs.tiers)
    and is_well_driven(theirs, paved, rival)
    and is_best_cake(signing.yours, paved, you, wedding)
    and beats_every_cake(theirs, paved, you)
    and pays_for_just_what_it_needs(signing, streets, rival)
}

// Whatever cake the player could bring, by whatever route, is shorter, or as tall and slower.
pub spec fn beats_every_cake(theirs: Delivery, streets: [Street], you: Bakery) -> Bool {
  every tiers: Tiers {
    every route: Route {
      if would_take(theirs.wedding, tiers)
          and arrives_whole(streets, you.trip(tiers, theirs.wedding.venue), route) {
        tiers < theirs.tiers
          or (tiers == theirs.tiers and minutes_along(streets, route) > theirs.minutes)
      }
    }
  }
}

// A rival paves only for a cake that couldn't arrive, as cheaply as can be, and keeps £100.
pub spec fn pays_for_just_what_it_needs(
  signing: Signing,
  streets: [Street],
  rival: Bakery,
) -> Bool {
  trip = rival.trip(signing.theirs.tiers, signing.theirs.wedding.venue)
  signing.bill == price_of_all(streets, signing.paved)
    and if is_possible(streets, trip) {
      signing.paved == [] and signing.bill == 0
    } else {
      rival.purse - signing.bill >= 100 and every ids: List<Int> {
        if is_cure(streets, trip, ids) { signing.bill <= price_of_all(streets, ids) }
      }
    }
}
