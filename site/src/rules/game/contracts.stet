// How a rival's signing goes into the game, in a cutthroat season. ../signings.stet chooses it.
part of game

// Whether the rivals get to sign when this week ends.
pub fn Game.has_signings_ahead(self) -> Bool { @kind == :cutthroat and @week < last_week }

fn Game.sign(edit self, rival: Shop) -> Signing? {
  proved require rival != :you and @kind == :cutthroat and contracts_of(rival, @weddings) == 0
  proved require every wedding in @weddings { wedding.booking is none }
  claim is_signed_as_reported(self, old self, rival, result)

  signing = try choose_signing(@streets, @bakery(rival), @you, @weddings)
  theirs = signing.theirs
  at = @weddings.find(theirs.wedding) else never
  spec paved = with_all_paved(@streets, signing.paved)
  proof still_sound(@weddings, paved, @streets, @bruno, @odile)
  prove is_possible(paved, @bakery(rival).trip(theirs.tiers, theirs.wedding.venue))
  @weddings[at].contract = Contract { rival, tiers: theirs.tiers, fee: theirs.fee }
  @streets = with_all_paved(@streets, signing.paved)
  if rival == :bruno { @bruno.purse -= signing.bill } else { @odile.purse -= signing.bill }
  signing
}

pub spec fn are_signed_in_turn(after: Game, before: Game, signings: [Signing]) -> Bool {
  first: Shop = if before.bruno.takings <= before.odile.takings { :bruno } else { :odile }
  second: Shop = if first == :bruno { :odile } else { :bruno }
  (firsts, seconds) = (signing_of(first, signings), signing_of(second, signings))
  signings.size == Int(firsts is not none) + Int(seconds is not none) and any between: Game {
    is_signed_as_reported(between, before, first, firsts)
      and is_signed_as_reported(after, between, second, seconds)
  }
}

pub spec fn signing_of(rival: Shop, signings: [Signing]) -> Signing? {
  signings.first_where(signing => signing.theirs.shop == rival)
}

// The signing is fair, the rival alone pays for its paving, its wedding gets just that contract,
// and nothing else changes.
pub spec fn is_signed_as_reported(after: Game, before: Game, rival: Shop, made: Signing?) -> Bool {
  signing = made else return identical(after, before)
  (streets, weddings, bruno, odile) = (after.streets, after.weddings, after.bruno, after.odile)
  contract = Contract { rival, tiers: signing.theirs.tiers, fee: signing.theirs.fee }
  identical(after, Game { ..before, streets, weddings, bruno, odile })
    and is_fair(signing, before.streets, before.bakery(rival), before.you)
    and streets == with_all_paved(before.streets, signing.paved)
    and has_paid(bruno, before.bruno, if rival == :bruno { signing.bill } else { 0 })
    and has_paid(odile, before.odile, if rival == :odile { signing.bill } else { 0 })
    and before.weddings.has(signing.theirs.wedding)
    and weddings.size == before.weddings.size
    and every at, was in before.weddings {
      weddings[at] == if was == signing.theirs.wedding { Wedding { ..was, contract } } else { was }
    }
}

proof fn still_sound(
  weddings: [Wedding],
  after: [Street],
  before: [Street],
  bruno: Bakery,
  odile: Bakery,
) {
  require is_as_smooth(after, before)
  require every wedding in weddings { is_sound_contract(wedding, before, bruno, odile) }
  claim every wedding in weddings { is_sound_contract(wedding, after, bruno, odile) }

  prove every wedding in weddings { is_sound_contract(wedding, after, bruno, odile) } by {
    if wedding.contract is some(contract) {
      // The contract may be either rival's.
      stays_possible(after, before, bruno.trip(contract.tiers, wedding.venue))
      stays_possible(after, before, odile.trip(contract.tiers, wedding.venue))
    }
  }
}
