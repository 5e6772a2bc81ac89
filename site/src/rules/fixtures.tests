// What the tests of the rules share: made-up streets, and simple ways to play a week.
import random
import ./carts { Surface, Tiers, Upgrade }
import ./game { Game }
import ./streets { Street, lay_streets }
import ./town { Address }
import ./weddings { Wedding }

// Every town lists its streets in the same order, so this holds in all of them.
pub fn street_id(name: Str) -> Int {
  lay_streets(1).find_where(street => street.name == name) else panic("there's no such street")
}

pub fn lane(from: Address, to: Address, surface: Surface, meters: Int = 200) -> Street {
  Street { name: "", from, to, meters, surface }
}

// Asks for the tallest cake that can get to each of these weddings in turn, while there's room.
pub fn book_tallest(edit game: Game, weddings: [Wedding]) {
  survey = game.survey()
  for wedding in weddings {
    tiers = Tiers.of(survey.offer(:you, wedding)) else continue
    expect not game.book(wedding.venue, tiers) or wedding.contract is none
  }
}

pub fn book_the_best(edit game: Game) {
  survey = game.survey()
  book_tallest(edit game, game.weddings.sorted_by(wedding => -survey.offer(:you, wedding)))
}

// The player books what they can and spends at random, so that the rivals are sometimes outdone.
pub fn play_at_random(edit game: Game, edit rng: random.Rng) {
  _ = game.buy(Upgrade.all[rng.below(2)])
  for _ in 0..rng.below(4) { _ = game.pave(rng.below(game.streets.size)) }
  book_the_best(edit game)
}
