// Which weddings get a cake on Saturday, and from which shop. The cakes that are booked or signed
// for go first, and the rivals then fill their ovens from the weddings that are left over.
part of game

// How the weddings that are left over are ranked. Every new season goes `one_at_a_time`, and
// `ranked_once` is only kept so that older saves replay as they were.
pub type Order = ranked_once | one_at_a_time

// The deliveries that would be made if the week ended now.
pub fn Game.deliveries(self) -> List<Delivery> {
  claim are_the_weeks_cakes(result, self)

  survey = @survey()
  var deliveries = @agreed_deliveries()
  while next_leftover(@order, survey, @weddings, deliveries) is some(wedding) {
    invariant every listed in @weddings { is_kept(listed, deliveries) }
    invariant every made in deliveries { is_well_driven(made, @streets, @bakery(made.shop)) }
    invariant are_all_wanted(deliveries, @weddings)
    invariant @order == :ranked_once or every made in deliveries {
      made.shop == :you
        or made.wedding.contract is not none
        or is_richest(made, deliveries, survey, @weddings)
    }

    decreases 2 * cakes_a_week - cakes_from(:bruno, deliveries) - cakes_from(:odile, deliveries)

    offers = open_offers(survey, wedding, deliveries)
    cake = rival_delivery(@streets, @bruno, @odile, wedding, offers) else never
    prove cake.shop != :you and wedding.booking is none
    prove every made in deliveries { made.wedding.venue != wedding.venue }
    prove wedding.full_fee(cake.tiers) == worth(survey, wedding, deliveries)
    prove @order == :ranked_once or is_richest(cake, deliveries, survey, @weddings)
    deliveries.push(cake)
  }

  deliveries
}

// The cakes that are booked or signed for.
fn Game.agreed_deliveries(self) -> List<Delivery> {
  claim every wedding in @weddings { is_kept(wedding, result) }
  claim every delivery in result { is_well_driven(delivery, @streets, @bakery(delivery.shop)) }
  claim are_all_wanted(result, @weddings)
  claim every made in result { made.shop == :you or made.wedding.contract is not none }

  var deliveries = List<Delivery>()
  for at, wedding in @weddings {
    invariant cakes_from(:you, deliveries)
      == @weddings[..at].count(done => done.booking is not none)
    invariant every rival in [Shop.bruno, :odile] {
      cakes_from(rival, deliveries) == contracts_of(rival, @weddings[..at])
    }

    invariant every made in deliveries {
      every later in at..@weddings.size { @weddings[later].venue != made.wedding.venue }
    }

    if wedding.booking is some(booking) {
      deliveries.push(deliver(@streets, @you, wedding, booking.tiers, booking.fee))
    } else if wedding.contract is some(contract) {
      prove cakes_from(contract.rival, deliveries) <= 1
      rival = @bakery(contract.rival)
      deliveries.push(deliver(@streets, rival, wedding, contract.tiers, contract.fee))
    }
  }

  deliveries
}

// The richest wedding that has no cake yet, and that a rival with room could bake for. Of several,
// it's the earliest in the list.
fn next_leftover(
  order: Order,
  survey: Survey,
  weddings: [Wedding],
  earlier: [Delivery],
) -> Wedding? {
  claim match result {
    some(next) =>
      weddings.has(next) and not has_cake(next, earlier) and worth(survey, next, earlier) > 0
    none => every wedding in weddings {
      has_cake(wedding, earlier) or worth(survey, wedding, earlier) == 0
    }
  }

  claim if order == :one_at_a_time and result is some(next) {
    every wedding in weddings {
      has_cake(wedding, earlier) or worth(survey, wedding, earlier) <= worth(survey, next, earlier)
    }
  }

  open = weddings.filter(wedding => {
    not has_cake(wedding, earlier) and worth(survey, wedding, earlier) > 0
  })

  match order {
    :one_at_a_time => open.max_by(wedding => worth(survey, wedding, earlier))

    // This counts a rival whose oven is full, so the other may pass over a richer wedding.
    :ranked_once => open.max_by(wedding => all_offers(survey, wedding).best_fee(wedding))
  }
}

fn has_cake(wedding: Wedding, deliveries: [Delivery]) -> Bool {
  deliveries.any(made => made.wedding == wedding)
}

// The full fee for the tallest cake that a rival with room could bring, or 0 if there's none.
fn worth(survey: Survey, wedding: Wedding, earlier: [Delivery]) -> Pounds {
  claim every rival in [Shop.bruno, :odile] {
    every tiers: Tiers {
      is_in_reach = tiers <= survey.of(rival).at(wedding.venue)
      if cakes_from(rival, earlier) < 2 and is_in_reach and would_take(wedding, tiers) {
        result >= wedding.full_fee(tiers) > 0
      }
    }
  }

  open_offers(survey, wedding, earlier).best_fee(wedding)
}

// The tallest cake that each rival would bring to one wedding, or 0 if they have none to offer.
data Offers { bruno: Limit, odile: Limit }

fn Offers.best_fee(self, wedding: Wedding) -> Pounds {
  wedding.full_fee(Tiers.of(max(@bruno, @odile)) else return 0)
}

fn all_offers(survey: Survey, wedding: Wedding) -> Offers {
  Offers { bruno: survey.offer(:bruno, wedding), odile: survey.offer(:odile, wedding) }
}

// A rival whose oven is full offers nothing.
fn open_offers(survey: Survey, wedding: Wedding, earlier: [Delivery]) -> Offers {
  claim every (rival, offer) in [(Shop.bruno, result.bruno), (Shop.odile, result.odile)] {
    if offer > 0 {
      would_take(wedding, offer) and cakes_from(rival, earlier) < cakes_a_week
    }
  }

  var offers = all_offers(survey, wedding)
  if is_oven_full(:bruno, earlier) { offers.bruno = 0 }
  if is_oven_full(:odile, earlier) { offers.odile = 0 }
  offers
}

fn is_oven_full(rival: Shop, earlier: [Delivery]) -> Bool {
  earlier.count(made => made.shop == rival) >= cakes_a_week
}

// The wedding goes to the rival with the taller offer. If their offers match, it goes to the one
// who has had the worse season, or to Bruno on a tie.
fn rival_delivery(
  streets: [Street],
  bruno: Bakery,
  odile: Bakery,
  wedding: Wedding,
  offers: Offers,
) -> Delivery? {
  proved require offers.bruno == 0 or is_possible(streets, bruno.trip(offers.bruno, wedding.venue))
  proved require offers.odile == 0 or is_possible(streets, odile.trip(offers.odile, wedding.venue))
  claim if result is some(made) {
    made.wedding == wedding
      and ((is_well_driven(made, streets, bruno) and made.tiers == offers.bruno)
        or (is_well_driven(made, streets, odile) and made.tiers == offers.odile))
  }

  is_brunos = (offers.bruno, odile.takings) >= (offers.odile, bruno.takings)
  tiers = try Tiers.of(max(offers.bruno, offers.odile))
  fee = wedding.fee(tiers, min(offers.bruno, offers.odile))
  deliver(streets, if is_brunos { bruno } else { odile }, wedding, tiers, fee)
}

// All that has to be true of the cakes that go out when this game's week ends.
pub spec fn are_the_weeks_cakes(deliveries: [Delivery], game: Game) -> Bool {
  are_all_wanted(deliveries, game.weddings)
    and passes_nobody_over(deliveries, game)
    and (every wedding in game.weddings { is_kept(wedding, deliveries) })
    and every made in deliveries { is_well_driven(made, game.streets, game.bakery(made.shop)) }
}

// If a couple get no cake, any rival who could have brought them one has a full oven. Unless the
// season has the old order, none of that rival's unsigned cakes has a lower full fee.
pub spec fn passes_nobody_over(deliveries: [Delivery], game: Game) -> Bool {
  every wedding in game.weddings {
    (any made in deliveries { made.wedding == wedding }) or every rival in [Shop.bruno, :odile] {
      every tiers: Tiers {
        trip = game.bakery(rival).trip(tiers, wedding.venue)
        if would_take(wedding, tiers) and is_possible(game.streets, trip) {
          cakes_from(rival, deliveries) == 2 and every made in deliveries {
            if made.shop == rival and made.wedding.contract is none and game.order != :ranked_once {
              made.wedding.full_fee(made.tiers) >= wedding.full_fee(tiers)
            }
          }
        }
      }
    }
  }
}

// Its shop could earn no higher full fee at any wedding that has no cake yet.
spec fn is_richest(
  made: Delivery,
  deliveries: [Delivery],
  survey: Survey,
  weddings: [Wedding],
) -> Bool {
  every wedding in weddings {
    has_cake(wedding, deliveries) or every tiers: Tiers {
      if would_take(wedding, tiers) and tiers <= survey.of(made.shop).at(wedding.venue) {
        made.wedding.full_fee(made.tiers) >= wedding.full_fee(tiers)
      }
    }
  }
}

// If the wedding is booked or signed, that shop delivers just the cake that was agreed, for the
// agreed fee.
pub spec fn is_kept(wedding: Wedding, deliveries: [Delivery]) -> Bool {
  (if wedding.booking is some(booking) {
    is_delivered(:you, wedding, booking.tiers, booking.fee, deliveries)
  })
    and if wedding.contract is some(contract) {
      is_delivered(contract.rival, wedding, contract.tiers, contract.fee, deliveries)
    }
}

pub spec fn is_delivered(
  shop: Shop,
  wedding: Wedding,
  tiers: Tiers,
  fee: Pounds,
  deliveries: [Delivery],
) -> Bool {
  any made in deliveries {
    made.shop == shop and made.wedding == wedding and made.tiers == tiers and made.fee == fee
  }
}

// Each cake goes to one of these weddings, which gets no other, and no shop bakes more than two.
pub spec fn are_all_wanted(deliveries: [Delivery], weddings: [Wedding]) -> Bool {
  deliveries.all_distinct(made => made.wedding.venue)
    and (every made in deliveries { weddings.has(made.wedding) and is_as_ordered(made) })
    and every shop: Shop { cakes_from(shop, deliveries) <= 2 }
}

// The player delivers only what was booked, and a rival only to a wedding that the player left.
pub spec fn is_as_ordered(made: Delivery) -> Bool {
  would_take(made.wedding, made.tiers) and match made.wedding.booking {
    some(booking) => made.shop == :you and made.tiers == booking.tiers and made.fee == booking.fee
    none => made.shop != :you
  }
}

pub spec fn cakes_from(shop: Shop, deliveries: [Delivery]) -> Int {
  deliveries.count(delivery => delivery.shop == shop)
}
