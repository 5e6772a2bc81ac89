// Cutthroat seasons, played through the rules alone.
import ./fixtures { street_id }
import ./game { Game, Report }
import ./signings { Signing }
import ./town { Shop }

fn skipped(seed: Int, weeks: Int) -> Game {
  var game = Game(seed, kind: :cutthroat)
  for _ in 0..weeks { _ = game.end_week() }
  game
}

fn described(game: Game, signings: [Signing]) -> List<Text> {
  signings.map(signing => {
    (theirs, yours) = (signing.theirs, signing.yours else panic("the streets all join up"))
    paved = signing.paved.map(id => game.streets[id].name).join(", ")
    "{theirs.shop.label}: {theirs.wedding.venue.label}, {theirs.tiers} in {theirs.minutes} "
      + "to {yours.tiers} in {yours.minutes}, £{signing.bill} [{paved}]"
  })
}

fn cakes_of(shop: Shop, report: Report) -> List<Text> {
  report.deliveries
    .filter(made => made.shop == shop)
    .map(made => "{made.wedding.venue.label} {made.tiers}, £{made.fee}, earns £{made.earnings()}")
}

test "the rivals sign after investing, the one who has taken less first, and deliver as signed" {
  var game = skipped(2, 0)
  expect game.weddings.all(wedding => wedding.contract is none)
  report = game.end_week()
  expect report.investments
    == [(:bruno, :buy(:driver)), (:odile, :pave(street_id("Encore Street")))]
  expect (game.odile.takings, game.bruno.takings) == (340, 358)
  expect described(game, report.signings) == [
    "Odile: Sailors’ Chapel, 5 in 3 to 4 in 8, £210 [Gull Rise]",
    "Bruno: Dairy, 4 in 4 to 2 in 19, £0 []",
  ]
  expect (game.odile.purse, game.bruno.purse, game.you.purse) == (235, 108, 350)
  expect not game.book(:sailors_chapel, 4) and not game.book(:dairy, 2)

  saturday = game.end_week()
  expect cakes_of(:odile, saturday)
    == ["Sailors’ Chapel 5, £320, earns £390", "Rose Garden 3, £117, earns £136"]
  expect cakes_of(:bruno, saturday) == ["Dairy 4, £260, earns £288", "Cloister 3, £156, earns £141"]
}

test "a contract stands when the player could later beat it" {
  var game = skipped(25, 1)
  expect game.pave(street_id("Pudding Lane")) and not game.book(:wine_press, 3)
  report = game.end_week()
  expect cakes_of(:odile, report)[0] == "Wine Press 3, £156, earns £142"
  expect report.deliveries.first_where(made => made.wedding.venue == :wine_press)?.minutes == 24
}

test "an idle season is signed for up to week 12, but the Countess never is" {
  var game = skipped(2, 4)
  sixth = game.end_week().signings.filter(signing => signing.theirs.shop == :bruno)
  expect described(game, sixth)[0].starts_with("Bruno: Observatory, 7 in")
  expect described(game, sixth)[0].ends_with("£1100 [Lovers’ Lane, The Rattle, Star Terrace]")

  for _ in 6..12 { _ = game.end_week() }
  signed = game.weddings.filter_map(wedding => (try wedding.contract?.rival, wedding.venue))
  expect signed.size == 2
    and signed.has((:odile, :hermitage))
    and signed.has((:bruno, :rose_garden))

  last = game.end_week()
  expect cakes_of(:odile, last)[1].starts_with("Castle 7, £3000,") and last.signings == []
  expect (game.odile.takings, game.bruno.takings, game.you.takings) == (16_822, 15_772, 0)
}

test "nothing is signed in a friendly season" {
  var game = Game(each(2, 25))
  while not game.is_over {
    expect game.end_week().signings == [] and game.weddings.all(wedding => wedding.contract is none)
  }
}
