import ../rules/game { Kind }

pub fn pounds(amount: Int) -> Text { "£{amount.with_commas()}" }

pub fn tier_count(tiers: Int) -> Text { tiers.with_noun("tier", "tiers") }

pub table season_name(kind: Kind) -> Str {
  :friendly  => "Friendly season"
  :cutthroat => "Cutthroat season"
}
