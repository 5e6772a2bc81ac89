import ./carts { Surface }
import ./fixtures { lane }
import ./weddings { Contract, grand_wedding }

fn wedding_at(venue: Address, wish: Tiers) -> Wedding { Wedding { couple: "", venue, wish } }

// The venue and the height that Bruno signs for, and his bill.
fn signed(streets: [Street], weddings: [Wedding], purse: Int = 0) -> (Address, Int, Int)? {
  (bruno, you) = (Bakery { shop: :bruno, purse }, Bakery { shop: :you, purse: 0 })
  signing = try choose_signing(streets, bruno, you, weddings)
  (signing.theirs.wedding.venue, signing.theirs.tiers, signing.bill)
}

const ropeyard = [wedding_at(:ropeyard, 4)]

fn race(his: Surface, his_meters: Int, yours: Surface) -> List<Street> {
  [lane(:brunos, :ropeyard, his, meters: his_meters), lane(:your_bakery, :ropeyard, yours)]
}

test "a taller cake beats a quicker one, and a cake that can arrive needs no money" {
  expect signed(race(:brick, 1000, :cobbles), ropeyard) is some((:ropeyard, 3, 0))
  expect signed(race(:cobbles, 10, :brick), ropeyard) is none
}

test "a cake that's as tall has to be quicker, and a dead heat is the player's" {
  expect signed(race(:brick, 150, :brick), ropeyard) is some((:ropeyard, 3, 0))
  expect signed(race(:brick, 151, :brick), ropeyard) is none
}

test "the player's cake counts only up to the wish" {
  expect signed(race(:flagstones, 85, :paved), ropeyard) is some((:ropeyard, 4, 0))
}

test "a rival paves only with £100 left" {
  // Bruno's lane would cost £100 for its length, and £80 for its height.
  expect signed(race(:cobbles, 200, :brick), ropeyard, purse: 280) is some((:ropeyard, 4, 180))
  expect signed(race(:cobbles, 200, :brick), ropeyard, purse: 279) is none
}

test "a rival doesn't pave a street that would let the player's cake win" {
  shared = lane(:fish_hall, :ropeyard, :rubble)
  streets = [shared, lane(:brunos, :fish_hall, :paved), lane(:your_bakery, :fish_hall, :paved)]
  expect signed(streets, ropeyard, purse: 1000) is none
}

test "the highest fee is signed, then the smallest bill, and then the earliest" {
  streets = [
    lane(:brunos, :boathouse, :brick),
    lane(:brunos, :ropeyard, :flagstones),
    lane(:brunos, :fish_hall, :flagstones),
  ]
  weddings = [wedding_at(:boathouse, 4), wedding_at(:fish_hall, 4), wedding_at(:ropeyard, 4)]
  expect signed(streets, weddings, purse: 1000) is some((:fish_hall, 4, 0))
  expect signed(streets, weddings.reversed(), purse: 1000) is some((:ropeyard, 4, 0))
  expect signed(streets, weddings[1..] + [wedding_at(:boathouse, 5)], purse: 1000)
    is some((:boathouse, 5, 180))
}

test "nobody signs the Countess, a wedding that's already signed, or an empty list" {
  streets = [lane(:brunos, :castle, :paved)]
  plain = wedding_at(:castle, 6)
  expect signed(streets, [plain]) is some((:castle, 6, 0))
  expect signed(streets, [Wedding { ..grand_wedding, wish: 6 }]) is none
  taken = Wedding { ..plain, contract: Contract { rival: :odile, tiers: 1, fee: 51 } }
  expect signed(streets, [taken]) is none and signed(streets, []) is none
}
