import ../rules/game { Kind }
import ../rules/streets { Street }

pub fn pounds(amount: Int) -> Text { "£{amount.with_commas()}" }

pub fn tier_count(tiers: Int) -> Text { tiers.with_noun("tier", "tiers") }

pub fn cake_words(tiers: Int, minutes: Int) -> Text {
  "{tier_count(tiers)} in {minutes.with_noun("minute", "minutes")}"
}

// As in "Lovers’ Lane, The Rattle and Star Terrace".
pub fn street_names(streets: [Street], ids: [Int]) -> Text {
  names = ids.map(id => streets[id].name)
  if names.size < 2 { return names.join("") }
  "{names[..names.size - 1].join(", ")} and {names[names.size - 1]}"
}

pub table season_name(kind: Kind) -> Str {
  :friendly  => "Friendly season"
  :cutthroat => "Cutthroat season"
}
