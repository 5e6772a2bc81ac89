import ./carts { Cart }
import ./fixtures { lane }
import ./town { Address }

// Rubble that costs £180 to pave is all that's between Bruno and four venues.
const lanes: List<Street> = [
  lane(:brunos, :market, :rubble),
  lane(:market, :opera, :paved),
  lane(:market, :guildhall, :paved),
  lane(:market, :town_hall, :paved),
]

// What Bruno does with this much money, and what he has left.
fn spend(purse: Int, streets: [Street], cart: Cart = Cart {}) -> (Investment?, Int) {
  var town: List<Street> = streets, bruno = Bakery { shop: :bruno, cart, purse }
  made = invest(edit town, edit bruno)
  (made, bruno.purse)
}

test "a rival paves alone for four venues, but not for three" {
  expect spend(500, lanes) is (some(:pave(0)), 320)
  expect spend(500, lanes[..3]) is (none, 500)
}

test "a rival keeps £100 back" {
  expect spend(280, lanes) is (some(:pave(0)), 100)
  expect spend(279, lanes) is (none, 279)
  expect spend(699, lanes[..3]) is (none, 699)
}

test "a rival prefers springs, then a driver, then paving" {
  expect spend(1500, lanes) is (some(:buy(:springs)), 100)
  expect spend(700, lanes) is (some(:buy(:driver)), 100)
  expect spend(9000, lanes, cart: Cart { springs: :coil, driver: :anselm })
    is (some(:pave(0)), 8820)
}

test "a rival paves the street that helps at the most venues" {
  beyond: List<Address> = [:windmill, :boathouse, :ropeyard, :wine_press]
  wider = [lane(:brunos, :dairy, :rubble)] + beyond.map(venue => lane(:dairy, venue, :paved))
  expect spend(500, lanes + wider).0 == :pave(4)
  expect spend(500, wider + lanes).0 == :pave(0)
}
