// The week's end: the cakes are paid for, the rivals invest, and next week's weddings are
// announced.
part of game

pub data Report {
  deliveries: List<Delivery>,
  investments: List<(Shop, Investment)> = [],
  signings: List<Signing> = [],
}

pub fn Game.end_week(edit self) -> Report {
  claim are_the_weeks_cakes(result.deliveries, old self)
  claim is_all_as_reported(self, old self, result)
  claim is_a_week_later(self, old self)

  // These follow from the above, but they are SPEC.md's own rules. Quoted cakes are delivered,
  // drivers take the quickest route that's smooth enough, and the rivals' paving spoils no street.
  claim every wedding in old @weddings { is_kept(wedding, result.deliveries) }
  claim every delivery in result.deliveries {
    is_well_driven(delivery, old @streets, (old self).bakery(delivery.shop))
  }

  claim is_as_smooth(@streets, old @streets)

  var report = @settle_week()
  if @kind == :friendly or @is_over { return report }

  // The rival who has taken less signs first.
  (first, second) = if @odile.takings < @bruno.takings {
    (Shop.odile, Shop.bruno)
  } else {
    (Shop.bruno, Shop.odile)
  }

  if @sign(first) is some(signing) { report.signings.push(signing) }
  if @sign(second) is some(signing) { report.signings.push(signing) }
  report
}

// Delivers the cakes, pays for them, lets the rivals invest, and announces next week's weddings.
fn Game.settle_week(edit self) -> Report {
  claim are_the_weeks_cakes(result.deliveries, old self) and result.signings == []
  claim is_settled_as_reported(self, old self, result) and is_a_week_later(self, old self)
  claim every wedding in @weddings { wedding.contract is none }

  var report = Report { deliveries: @deliveries() }
  @weddings = []
  @delivered.extend(report.deliveries)
  @you.earn(earnings_of(:you, report.deliveries))
  @bruno.earn(earnings_of(:bruno, report.deliveries))
  @odile.earn(earnings_of(:odile, report.deliveries))
  if @week == last_week {
    @is_over = true
    return report
  }

  if invest(edit @streets, edit @bruno) is some(made) { report.investments.push((:bruno, made)) }
  if invest(edit @streets, edit @odile) is some(made) { report.investments.push((:odile, made)) }
  @week += 1
  @weddings = announce(@seed, @week)
  report
}

// The week is settled, and then each rival has one turn to sign, the one with lower takings first.
// Nothing is signed in a friendly season, or once the season is over.
pub spec fn is_all_as_reported(after: Game, before: Game, report: Report) -> Bool {
  if after.kind == :friendly or after.is_over {
    return report.signings == [] and is_settled_as_reported(after, before, report)
  }

  any settled: Game {
    is_settled_as_reported(settled, before, report)
      and (every wedding in settled.weddings { wedding.contract is none })
      and are_signed_in_turn(after, settled, report.signings)
  }
}

// The report tells all that happened to the money, the carts and the streets, before any signing.
// Bruno invests first, so Odile's paving has to gain her something that his didn't.
pub spec fn is_settled_as_reported(after: Game, before: Game, report: Report) -> Bool {
  made = report.deliveries
  (brunos, odiles) = (investment_of(:bruno, report), investment_of(:odile, report))
  between = streets_after(before.streets, brunos)
  after.delivered == before.delivered + made
    and report.investments.size == Int(brunos is not none) + Int(odiles is not none)
    and is_accounted_for(after.you, before.you, pay_due(:you, made), none, before.streets)
    and is_accounted_for(after.bruno, before.bruno, pay_due(:bruno, made), brunos, before.streets)
    and is_accounted_for(after.odile, before.odile, pay_due(:odile, made), odiles, between)
    and after.streets == streets_after(between, odiles)
}

pub spec fn investment_of(shop: Shop, report: Report) -> Investment? {
  (_, investment) = try report.investments.first_where(((investor, _)) => investor == shop)
  investment
}

// The season ends after its twelfth week, and no booking is carried over to be paid for again.
pub spec fn is_a_week_later(after: Game, before: Game) -> Bool {
  after.seed == before.seed
    and after.kind == before.kind
    and after.order == before.order
    and after.debtors == before.debtors
    and after.week == min(before.week + 1, 12)
    and after.is_over == (before.is_over or before.week == 12)
    and every wedding in after.weddings { wedding.booking is none }
}
