import ../fixtures { lane }

const wedding = Wedding { couple: "", venue: :ropeyard, wish: 7 }
const bruno = Bakery { shop: :bruno, purse: 0 }
const odile = Bakery { shop: :odile, purse: 0 }

fn leftover(streets: [Street], his: Bakery, hers: Bakery, earlier: [Delivery]) -> Delivery? {
  survey = Survey { ..Game(1).survey(), bruno: his.reach(streets), odile: hers.reach(streets) }
  rival_delivery(streets, his, hers, wedding, open_offers(survey, wedding, earlier))
}

// Who takes the wedding, with how many tiers, and for what fee.
fn outcome(made: Delivery?) -> (Shop, Int, Int)? { made.map(it => (it.shop, it.tiers, it.fee)) }

test "the rival with the taller cake takes the wedding, at the full fee" {
  streets = [lane(:brunos, :ropeyard, :brick), lane(:odiles, :ropeyard, :flagstones)]
  ahead = Bakery { ..odile, takings: 900 }
  expect outcome(leftover(streets, bruno, ahead, [])) is some((:odile, 4, 200))
}

test "of two rivals who match, the one who has taken less gets it, for a quarter less" {
  streets = [lane(:brunos, :ropeyard, :brick), lane(:odiles, :ropeyard, :brick)]
  expect outcome(leftover(streets, Bakery { ..bruno, takings: 1 }, odile, []))
    is some((:odile, 3, 90))
  expect outcome(leftover(streets, bruno, Bakery { ..odile, takings: 1 }, []))
    is some((:bruno, 3, 90))
}

test "a rival whose oven is full neither takes the wedding nor lowers the other's fee" {
  streets = [lane(:brunos, :ropeyard, :brick), lane(:odiles, :ropeyard, :flagstones)]
  odiles = leftover(streets, bruno, odile, []) else panic("Odile can get there")
  brunos = leftover(streets, bruno, odile, [odiles, odiles])
  expect outcome(brunos) is some((:bruno, 3, 120))

  both_full = [odiles, odiles] + List.filled(2, brunos else never)
  expect leftover(streets, bruno, odile, both_full) is none
}

test "the rivals take the weddings that are left, two each at most" {
  deliveries = plain_game(:brick).deliveries()
  expect deliveries.map(made => (made.shop, made.tiers)) == [(:bruno, 3), (:bruno, 3), (:odile, 3)]
}

test "the rivals pass over the poorest weddings" {
  // Neither can bring more than two tiers to the Opera or the Fish Hall, which are listed first.
  taken = Game(2).deliveries().map(made => made.wedding.venue)
  expect taken == [:cloister, :bandstand, :dairy, :villa_rosa]
}

test "a signed cake goes as it was agreed, and is one of its rival's two" {
  cakes =
    signed_game().deliveries().map(made => (made.shop, made.wedding.venue, made.tiers, made.fee))

  // The rivals match at the Dairy. Bruno's oven is then full, so Odile gets the Market's full fee.
  expect cakes == [(:bruno, :fish_hall, 2, 60), (:bruno, :dairy, 3, 117), (:odile, :market, 3, 132)]
}
