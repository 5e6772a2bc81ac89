// Who would pay what for a street, on the usual terms or with a rival going halves as a favor.
part of game

pub data Bill { you: Pounds, bruno: Pounds, odile: Pounds }

// The partner is the rival who goes halves. With none, the bill is on the usual terms.
pub fn Game.bill(self, id: Int, partner: Shop? = none) -> Bill {
  require 0 <= id < @streets.size
  require if partner is some(rival) { @refusal(id, rival) is none }
  claim result.you + result.bruno + result.odile == paving_price(@streets[id])
  claim if result.bruno > 0 { extends_reach(@streets, id, @bruno) }
  claim if result.odile > 0 { extends_reach(@streets, id, @odile) }
  claim result.bruno <= @bruno.purse and result.odile <= @odile.purse

  // Calling in a favor never costs the player more than the usual terms would.
  claim result.you
    <= paving_price(@streets[id])
      - rival_share(@streets, id, @bruno)
      - rival_share(@streets, id, @odile)

  spec half = paving_price(@streets[id]) / 2
  claim result.bruno == if partner == :bruno { half } else { rival_share(@streets, id, @bruno) }
  claim result.odile == if partner == :odile { half } else { rival_share(@streets, id, @odile) }

  (bruno, odile) = (@part_of(@bruno, id, partner), @part_of(@odile, id, partner))
  Bill { you: paving_price(@streets[id]) - bruno - odile, bruno, odile }
}

fn Game.part_of(self, rival: Bakery, id: Int, partner: Shop?) -> Pounds {
  if partner == rival.shop { half_price(@streets[id]) } else { rival_share(@streets, id, rival) }
}

pub type Refusal = owes_nothing | gains_nothing | too_dear

// Why this rival won't go halves on the street. It's none if they will.
pub fn Game.refusal(self, id: Int, rival: Shop) -> Refusal? {
  require 0 <= id < @streets.size
  claim (result is none) == would_go_halves(self, id, rival)
  claim if result == :owes_nothing { not @debtors.has(rival) }
  claim if result == :gains_nothing { not extends_reach(@streets, id, @bakery(rival)) }
  claim if result == :too_dear { @bakery(rival).purse < half_price(@streets[id]) }

  if not @debtors.has(rival) { return :owes_nothing }

  // Not even a favor makes a rival pay for paving that's no use to them.
  if gains(@streets, id, @bakery(rival)).is_empty() { return :gains_nothing }
  if @bakery(rival).purse < half_price(@streets[id]) { return :too_dear }
  none
}

pub spec fn would_go_halves(game: Game, id: Int, rival: Shop) -> Bool {
  game.streets.get(id) is some(street)
    and game.debtors.has(rival)
    and extends_reach(game.streets, id, game.bakery(rival))
    and paving_price(street) / 2 <= game.bakery(rival).purse
}

// The street is a real one, and its terms are the usual ones or have been agreed to.
pub spec fn are_open_terms(game: Game, id: Int, partner: Shop?) -> Bool {
  0 <= id < game.streets.size and if partner is some(rival) { would_go_halves(game, id, rival) }
}
