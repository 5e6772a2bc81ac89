import test_tabs { BrowserTab, css }
import ../helpers { ground, height_of, open_game, pave, purse, to_second_week, wedding_of }
import ../rules/history { Move }
import ../rules/town { Address, Shop }

with test_tabs

fn fees(tab: BrowserTab) -> List<Text> { tab.texts(css(".ladder small")) }

fn advised_streets(tab: BrowserTab) -> List<Text> { tab.texts(css(".obstacles button")) }

fn competition(tab: BrowserTab) -> Text { tab.texts(css(".competition")).join("") }

// How the map shades these addresses for each shop in turn.
fn shading(tab: BrowserTab, addresses: [Address]) -> List<Text> {
  Shop.all.flat_map(shop => {
    tab.click(css(".shops .shop-{shop.name}"))
    addresses.map(address => ground(tab, address))
  })
}

test "each wedding is listed with the fee for the tallest cake that can get there" {
  tab = open_game()
  expect tab.texts(css(".who small"))[..2] == ["Opera · wants 3", "Fish Hall · wants 6"]

  // Two tiers list at £60. The first two are matched, and the rest are beaten in richer parts.
  expect tab.texts(css(".best b")) == ["£49", "£45", "£39", "£39", "£39", "£39"]
  expect tab.texts(css(".best small")) == List.filled(6, "for 2 tiers")
}

test "an open wedding shows its fees, its route and its earnings" {
  tab = open_game()
  tab.click(wedding_of("Bea & Jude"))
  expect tab.texts(css(".ladder small")) == ["£19", "£39", "£117"]
  expect tab.texts(css(".ladder .locked b")) == ["3"]
  expect tab.is_visible(
    "Fees are 30% higher in the Vineyards. Bruno can bring 3 tiers, so the fee is halved."
  )
  expect tab.is_visible("19 min by Herring Quay → Rope Walk → Oar Lane → Milk Lane")
  expect tab.is_visible("£39 fee + £2 tip for speed = £41")
}

test "a cake over the limit can't be booked, and the page says what's in the way" {
  tab = open_game()
  tab.click(wedding_of("Kit & Dara"))
  expect tab.is_visible("Book 2 tiers")
  tab.click(height_of(3))
  expect tab.count(css(".details .primary")) == 0
  expect tab.has_text(css(".obstacles"), "£190 of paving")
    and tab.has_text(css(".obstacles"), "Pudding Lane")
}

test "a third wedding has to wait for a cancellation" {
  tab = open_game()
  for couple in ["Kit & Dara", "Olive & Elio"] {
    tab.click(wedding_of(couple))
    tab.double_click("Book 2 tiers")
  }

  tab.click(wedding_of("Bea & Jude"))
  expect tab.has_text(css(".obstacles"), "Your oven is full") and not tab.is_visible("Book 2 tiers")
  tab.click(wedding_of("Kit & Dara"))
  tab.click("Cancel the booking")
  tab.click(wedding_of("Bea & Jude"))
  tab.click("Book 2 tiers")
  expect tab.texts(css(".booked .who b")) == ["Olive & Elio", "Bea & Jude"]
}

test "the reminder about the Countess gives the player's own limit at the Castle" {
  tab = open_game(moves: [:pave(2), :book(:fish_hall, 6), :end_week, :buy(:driver)])
  expect tab.has_text(css(".countess"), "So far you could bring 3.")
}

test "an agreed fee stands when paving lets a rival match the cake" {
  // Herring Quay opens the Fish Hall to the player, and then Tar Alley opens it to Bruno.
  tab = open_game(moves: [:pave(2), :book(:fish_hall, 4), :pave(7)])
  expect tab.texts(css(".booked .best b")) == ["£200"]
  tab.click(wedding_of("Olive & Elio"))
  expect tab.texts(css(".ladder small"))[3] == "£200"
  tab.click("Cancel the booking")
  expect tab.texts(css(".ladder small"))[3] == "£150"
}

test "a locked cake shows the halved fee that it books at once its street is paved" {
  tab = open_game(moves: to_second_week)
  tab.click(wedding_of("Basil & Felix"))
  expect fees(tab) == ["£15", "£30", "£90", "£100", "£240"]
  tab.click(height_of(4))
  expect advised_streets(tab) == ["Beacon Road"]
  expect tab.has_text(css(".obstacles"), "£180 of paving") and purse(tab) == "£794"
  expect competition(tab)
    == "After the paving below, Odile could bring 5 tiers, so the fee would be halved."

  tab.click("Beacon Road")
  tab.click("Pave it for £155")
  expect competition(tab) == "Odile can bring 5 tiers, so the fee is halved."
  tab.click("Book 4 tiers")
  expect tab.texts(css(".booked .best b")) == ["£100"]
}

test "a locked cake loses a quarter if its paving would let a rival match it" {
  tab = open_game(moves: to_second_week)
  tab.click(wedding_of("Bea & Kit"))
  tab.click(height_of(4))
  expect fees(tab)[3] == "£165" and advised_streets(tab) == ["Bell Street"]
  expect competition(tab).ends_with(
    "After the paving below, Odile could match this cake, so the fee would be a quarter less."
  )

  tab.click("Bell Street")
  tab.click(css(".sheet .primary"))
  tab.click("Book 4 tiers")
  expect tab.texts(css(".booked .best b")) == ["£165"]
}

test "each locked height goes by its own streets, whichever is picked" {
  tab = open_game(moves: to_second_week)
  tab.click(wedding_of("Mabel & Tess"))
  for tiers in 1..=6 {
    tab.click(height_of(tiers))
    expect fees(tab) == ["£19", "£39", "£117", "£130", "£416", "£676"]
    if tiers == 4 {
      expect advised_streets(tab) == ["Almond Street", "Petal Street"]
      expect competition(tab)
        .ends_with("After the paving below, Odile could bring 6 tiers, so the fee would be halved.")
    } else if tiers > 4 {
      expect advised_streets(tab) == ["High Street", "Ink Street", "Petal Street"]
      expect competition(tab).ends_with(
        "After the paving below, no rival could match this cake, so it would earn the full fee."
      )
    }
  }
}

test "looking at locked heights paves nothing and costs nothing" {
  tab = open_game()
  on_the_way: List<Address> = [:fish_hall, :ropeyard, :villa_rosa]
  (shades, saved) = (shading(tab, on_the_way), tab.stored(:local, "season"))

  tab.click(wedding_of("Ines & Rosa"))
  tab.click(height_of(4))
  expect fees(tab)[3] == "£195"
  expect advised_streets(tab) == ["Herring Quay", "Tar Alley", "Barrel Run"]
  expect competition(tab).ends_with(
    "After the paving below, Bruno could match this cake, so the fee would be a quarter less."
  )

  tab.click(wedding_of("Olive & Elio"))
  tab.click(height_of(6))
  expect fees(tab)[5] == "£520"
  expect purse(tab) == "£350" and tab.stored(:local, "season") == saved
  expect shading(tab, on_the_way) == shades
}

test "a booked cake keeps its fee while the paving for a taller one lets a rival in" {
  tab = open_game(moves: to_second_week)
  tab.click(wedding_of("Basil & Felix"))
  tab.click("Book 3 tiers")
  expect fees(tab)[2..4] == ["£90", "£100"]
  pave(tab, "Beacon Road (brick)")
  expect fees(tab)[2..4] == ["£90", "£100"]
  tab.click(height_of(3))
  expect competition(tab) == "This fee is agreed, whatever the rivals do."
  tab.click(height_of(4))
  tab.click("Change to 4 tiers")
  expect tab.texts(css(".booked .best b")) == ["£100"]
}

test "a cake that needs a better cart shows the most it could earn, and nothing about rivals" {
  tab = open_game(moves: List.filled(3, :end_week))
  tab.click(wedding_of("Sami & Rosa"))
  tab.click(height_of(7))
  expect fees(tab)[6] == "£1,300"
  expect tab.has_text(css(".obstacles"), "Your cart needs springs or a steadier driver.")
  expect competition(tab)
    == "Fees are 30% higher in the Vineyards. "
      + "Your cart needs improving first, "
      + "and £1,300 is the most that this cake could earn, before any tip."
}

test "the most that a cake could earn is said to leave out the tip, which can take it higher" {
  tab = open_game(moves: to_second_week + List.filled(5, Move.end_week))
  tab.click(wedding_of("Felix & Milo"))
  tab.click(height_of(7))
  said = competition(tab)
  for step in ["Cart", "Hire for £600", "Weddings", "Book 7 tiers", "Deliver!", "Skip ahead"] {
    tab.click(step)
  }

  // Herring Quay takes three minutes, so the tip is 22%, and Marta keeps only 10%.
  expect tab.is_visible("You earned £1,120.")
  expect said
    == "Your cart needs improving first, "
      + "and £1,000 is the most that this cake could earn, before any tip."
}

// Every sum of money in these words, in order.
fn sums_in(words: Str) -> List<Int> {
  words.words().list().filter_map(word => {
    (try word.strip_prefix("£")).replace(",", "").replace(".", "").to_int()
  })
}

// These are all the seven-tier cakes that this player can afford to deliver, in the whole season.
test "no cake earns more than was said to be the most, once the cart and the streets allow it" {
  set_time_limit(2m)
  (week, couple) =
    each((7, "Felix & Milo"), (10, "Juno & Theo"), (11, "Greta & Lena"), (12, "Basil & Ivo"))
  tab = open_game(moves: to_second_week + List.filled(week - 2, Move.end_week))
  for step in [wedding_of(couple), height_of(7)] { tab.click(step) }
  said = competition(tab)
  for step in ["Cart", "Hire for £600", "Weddings"] { tab.click(step) }
  for street in advised_streets(tab) {
    for step in [street, css(".sheet .primary")] { tab.click(step) }
  }

  tip = sums_in(tab.texts(css(".earnings"))[0])[1]
  for step in ["Book 7 tiers", "Deliver!", "Skip ahead"] { tab.click(step) }
  earned = sums_in(tab.texts(css(".desk footer p"))[0])[0]
  expect said.ends_with("before any tip.") and earned - tip <= sums_in(said)[0]
}

test "the cheapest cure is said to leave out the rivals' shares, which can make another cheaper" {
  tab = open_game(seed: 24)
  for step in [wedding_of("Felix & Noor"), height_of(3)] { tab.click(step) }
  said = tab.texts(css(".obstacles p"))
  expect advised_streets(tab) == ["Pudding Lane", "The Rattle"]

  // No rival gains by those two, but they pay £340 of the £645 for these, in this order.
  for street in ["Lemon Climb (rubble)", "Tar Alley (rubble)"] { pave(tab, street) }
  tab.click("Book 3 tiers")
  expect purse(tab) == "£45"
  expect said == [
    "Every route is too rough for 3 tiers. "
      + "The cheapest cure, before any rival’s share, is £530 of paving:",
  ]
}

// `advise` is proved to give the least sum of whole bills, so that's what the page has to call it.
test "every locked height's cure is priced at its streets' whole bills, and says so" {
  set_time_limit(2m)
  tab = open_game()
  tab.click(wedding_of(each("Kit & Dara", "Nell & Fern", "Bea & Jude", "Ines & Rosa")))
  locked = tab.texts(css(".ladder .locked b"))
  expect locked != []
  for tiers in locked {
    tab.click(height_of(tiers.to_int() else panic("a height is a number")))
    (said, streets) = (tab.texts(css(".obstacles p"))[0], advised_streets(tab))
    var bills = 0
    for street in streets {
      tab.click(street)
      bills += sums_in(tab.texts(css(".bill li"))[0])[0]
      tab.click("Weddings")
    }

    expect sums_in(said) == [bills] and said.contains("before any rival’s share")
  }
}
