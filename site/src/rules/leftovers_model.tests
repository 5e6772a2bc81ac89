// Who gets the weddings that are left, written out again from the README's rule, and compared with
// whole seasons of random moves.
import random
import ./fixtures { play_at_random }
import ./game { Game, Kind }
import ./town { Address, Shop }
import ./weddings { Wedding, list_price }

data Cake { shop: Shop, venue: Address, tiers: Int, fee: Int }

fn full_fee(wedding: Wedding, tiers: Int) -> Int {
  if wedding.is_grand { return 4000 }
  list_price(tiers) * wedding.venue.neighborhood.generosity / 100
}

// Every cake that a rival with room could bring to a wedding that's still open, in the list's
// order. The limits are taken from the game, where they're proved.
fn open_cakes(game: Game, taken: [Cake]) -> List<Cake> {
  survey = game.survey()
  var cakes = List<Cake>()
  for wedding in game.weddings {
    if wedding.booking is not none or taken.any(cake => cake.venue == wedding.venue) { continue }
    for shop in [Shop.bruno, :odile] {
      if taken.count(cake => cake.shop == shop) == 2 { continue }
      for tiers in 1..=min(wedding.wish, survey.of(shop).at(wedding.venue)) {
        if wedding.is_grand and tiers < 7 { continue }
        cakes.push(Cake { shop, venue: wedding.venue, tiers, fee: full_fee(wedding, tiers) })
      }
    }
  }

  cakes
}

fn rivals_cakes(game: Game) -> List<Cake> {
  var taken = game.weddings.filter_map(wedding => {
    signed = try wedding.contract
    Cake { shop: signed.rival, venue: wedding.venue, tiers: signed.tiers, fee: signed.fee }
  })

  loop {
    cakes = open_cakes(game, taken)
    best = cakes.sorted_by(cake => -cake.fee).first() else return taken
    if cakes.count(cake => cake.venue == best.venue and cake.tiers == best.tiers) == 1 {
      taken.push(best)
    } else {
      shop: Shop = if game.odile.takings < game.bruno.takings { :odile } else { :bruno }
      taken.push(Cake { ..best, shop, fee: best.fee * 3 / 4 })
    }
  }
}

test "each rival's cakes, and their order, are those of the plain rule" {
  set_time_limit(5m)
  (seed, kind) = (each(1..=20), each(Kind.all))
  var game = Game(seed, kind: kind), rng = random.new(seed)
  while not game.is_over {
    if rng.below(3) > 0 { play_at_random(edit game, edit rng) }
    expected = rivals_cakes(game)
    cakes = game.end_week().deliveries.map(made => Cake {
      shop: made.shop,
      venue: made.wedding.venue,
      tiers: made.tiers,
      fee: made.fee,
    })

    for shop in [Shop.bruno, :odile] {
      expect cakes.filter(cake => cake.shop == shop) == expected.filter(cake => cake.shop == shop)
    }
  }
}
