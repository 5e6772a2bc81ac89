import ./town { venues }

test "paving just what's advised lets the cake through" (seed: u8, place: u8, tiers: Tiers) {
  game = Game(seed)
  wedding = Wedding { couple: "", venue: venues[place % venues.size], wish: 7 }
  match advise(game, wedding, tiers) {
    :ready(_) => expect tiers <= game.survey().you.at(wedding.venue)
    :needs_upgrade => expect tiers == 7
    :needs_paving(works) => {
      var streets = copy game.streets
      for id in works.too_rough {
        expect game.you.reach(streets).at(wedding.venue) < tiers
        streets[id].surface = :paved
      }

      expect game.you.reach(streets).at(wedding.venue) >= tiers
    }
  }
}
