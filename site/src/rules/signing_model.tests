// The README's five rules of signing, written out again with a route search of their own, and
// compared with whole seasons of random moves.
import random
import ./bakeries { Bakery }
import ./fixtures { play_at_random }
import ./game { Game, Report }
import ./roadworks { cheapest_cure }
import ./streets { Street }
import ./town { Address, Shop }
import ./weddings { Wedding, announce, list_price }

data Deal {
  rival: Shop,
  venue: Address,
  fee: Int,
  theirs: (Int, Int),
  yours: (Int, Int),
  paved: List<Int>,
  bill: Int,
}

fn minutes_to(streets: [Street], bakery: Bakery, venue: Address, tiers: Int) -> Int? {
  var times = Map<Address, Int>(), waiting: List<Address> = [bakery.shop.home]
  times[bakery.shop.home] = 0
  while waiting.pop() is some(corner) {
    for street in streets {
      if not street.touches(corner) or bakery.cart.carries(street.surface) < tiers { continue }
      (next, time) = (street.other_end(corner), (times.get(corner) else never) + street.minutes())
      if times.get(next) is some(known) and known <= time { continue }
      times[next] = time
      waiting.insert(0, next)
    }
  }

  times.get(venue)
}

// The height and the minutes of the tallest cake that the player could bring.
fn tallest(streets: [Street], you: Bakery, wedding: Wedding) -> (Int, Int) {
  for tiers in reverse 1..=wedding.wish {
    if minutes_to(streets, you, wedding.venue, tiers) is some(minutes) { return (tiers, minutes) }
  }

  panic("the streets all join up")
}

fn deals_open_to(rival: Bakery, you: Bakery, streets: [Street], weddings: [Wedding]) -> List<Deal> {
  var deals = List<Deal>()
  for wedding in weddings.filter(listed => not listed.is_grand) {
    venue = wedding.venue
    for tiers in 1..=wedding.wish {
      var town: List<Street> = streets, paved = List<Int>(), bill = 0
      if minutes_to(streets, rival, venue, tiers) is none {
        // The rule is to pave as the player would be advised, and that advice is proved.
        works = cheapest_cure(streets, rival.trip(tiers, venue)) else continue
        if rival.purse - works.price < 100 { continue }
        (paved, bill) = (works.too_rough, works.price)
        for id in paved { town[id].surface = :paved }
      }

      minutes = minutes_to(town, rival, venue, tiers) else panic("the advice didn't work")
      yours = tallest(town, you, wedding)
      if tiers > yours.0 or (tiers == yours.0 and minutes < yours.1) {
        fee = list_price(tiers) * venue.neighborhood.generosity / 100
        deals.push(Deal {
          rival: rival.shop,
          venue,
          fee,
          theirs: (tiers, minutes),
          yours,
          paved,
          bill,
        })
      }
    }
  }

  deals
}

// The investments, the pay and the bills are taken from the game, whose accounts are proved.
fn expect_signings(before: Game, after: Game, report: Report) {
  var streets = copy before.streets, unsigned = announce(after.seed, after.week)
  for (_, investment) in report.investments {
    if investment is :pave(id) { streets[id].surface = :paved }
  }

  var expected = List<Deal>()
  for rival in [after.bruno, after.odile].sorted_by(bakery => bakery.takings) {
    paid = report.signings.sum(made => if made.theirs.shop == rival.shop { made.bill } else { 0 })
    deals =
      deals_open_to(Bakery { ..rival, purse: rival.purse + paid }, after.you, streets, unsigned)
    deal = deals.sorted_by(open => (-open.fee, open.bill)).first() else continue
    for id in deal.paved { streets[id].surface = :paved }
    unsigned.retain(wedding => wedding.venue != deal.venue)
    expected.push(deal)
  }

  expect after.streets == streets
  expect after.weddings.filter(wedding => wedding.contract is none) == unsigned
  expect expected == report.signings.map(made => Deal {
    rival: made.theirs.shop,
    venue: made.theirs.wedding.venue,
    fee: made.theirs.fee,
    theirs: (made.theirs.tiers, made.theirs.minutes),
    yours: (made.yours?.tiers else 0, made.yours?.minutes else 0),
    paved: made.paved,
    bill: made.bill,
  })
}

test "every week's signings are those of the plain rules, and all arrive" {
  set_time_limit(3m)
  seed = each(1..=60)
  var game = Game(seed, kind: :cutthroat), rng = random.new(seed)
  while not game.is_over {
    play_at_random(edit game, edit rng)
    before = copy game
    report = game.end_week()
    for wedding in before.weddings {
      contract = wedding.contract else continue
      made = report.deliveries.filter(cake => cake.wedding.venue == wedding.venue)
      expect made.map(cake => (cake.shop, cake.tiers, cake.fee))
        == [(contract.rival, contract.tiers, contract.fee)]
    }

    if not game.is_over { expect_signings(before, game, report) }
  }
}
