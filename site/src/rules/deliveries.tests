import ./fixtures { lane }

const wedding = Wedding { couple: "", venue: :ropeyard, wish: 7 }
const bruno = Bakery { shop: :bruno, purse: 0 }
const odile = Bakery { shop: :odile, purse: 0 }

// Who takes the wedding, with how many tiers, and for what fee.
fn outcome(made: Delivery?) -> (Shop, Int, Int)? { made.map(it => (it.shop, it.tiers, it.fee)) }

test "the rival with the taller cake takes the wedding, at the full fee" {
  streets = [lane(:brunos, :ropeyard, :brick), lane(:odiles, :ropeyard, :flagstones)]
  ahead = Bakery { ..odile, takings: 900 }
  expect outcome(rival_delivery(streets, bruno, ahead, wedding, [])) is some((:odile, 4, 200))
}

test "of two rivals who match, the one who has taken less gets it, for a quarter less" {
  streets = [lane(:brunos, :ropeyard, :brick), lane(:odiles, :ropeyard, :brick)]
  expect outcome(rival_delivery(streets, Bakery { ..bruno, takings: 1 }, odile, wedding, []))
    is some((:odile, 3, 90))
  expect outcome(rival_delivery(streets, bruno, Bakery { ..odile, takings: 1 }, wedding, []))
    is some((:bruno, 3, 90))
}

test "a rival whose oven is full neither takes the wedding nor lowers the other's fee" {
  streets = [lane(:brunos, :ropeyard, :brick), lane(:odiles, :ropeyard, :flagstones)]
  odiles = rival_delivery(streets, bruno, odile, wedding, []) else panic("Odile can get there")
  brunos = rival_delivery(streets, bruno, odile, wedding, [odiles, odiles])
  expect outcome(brunos) is some((:bruno, 3, 120))

  both_full = [odiles, odiles] + List.filled(2, brunos else never)
  expect rival_delivery(streets, bruno, odile, wedding, both_full) is none
}
