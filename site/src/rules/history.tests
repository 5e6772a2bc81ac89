import random
import ./town { venues }

test "a saved move that the rules refuse is left out" {
  game = History {
    seed: 2,
    order: each(Order.all),
    moves: [:book(:opera, 7), :pave(99), :buy(:springs), :book(:opera, 2)],
  }.replay()

  expect game.weddings[0].booking?.tiers == 2 and game.you.purse == 350
}

test "a save can't use a favor twice, or get one from a rival who'd refuse" {
  // Bruno gains nothing by Gull Rise, which is street 11. Street 9 is Pudding Lane.
  game = History {
    seed: 2,
    order: each(Order.all),
    moves: [
      :go_halves(11, :bruno), :go_halves(11, :you), :go_halves(11, :odile), :go_halves(9, :odile),
    ],
  }.replay()

  expect (game.you.purse, game.bruno.purse, game.odile.purse) == (245, 350, 245)
  expect game.debtors == [:bruno]
}

test "a save from before there were favors paves on the usual terms, and has both" {
  game = json.decode<History>(`{"seed":2,"moves":[{"pave":11}]}`).replay()
  expect (game.you.purse, game.odile.purse) == (210, 280) and game.debtors == [:bruno, :odile]
}

test "only a save that names no order has the old one" {
  expect json.decode<History>(`{"seed":2}`).replay().order == :ranked_once
  expect json.decode<History>(json.encode(new_season(2, :friendly))).replay() == Game(2)
}

test "nothing can be done once the season is over" {
  var game = History { seed: 2, order: each(Order.all), moves: List.filled(12, :end_week) }.replay()
  expect game.is_over and not make_move(edit game, :pave(0)) and not make_move(edit game, :end_week)
}

// These name real weddings and streets, so that many are accepted, and many are refused.
fn any_move(game: Game, edit rng: random.Rng) -> Move {
  venue = game.weddings[rng.below(game.weddings.size)].venue
  match rng.below(19) {
    0..=8 => :book(venue, rng.between(1, 7))
    9 | 10 => :cancel(venue)
    11..=13 => :pave(rng.between(-1, game.streets.size))
    14 => :buy(Upgrade.all[rng.below(2)])
    15..=17 => :go_halves(rng.between(-1, game.streets.size), Shop.all[rng.below(3)])
    else => :end_week
  }
}

// The proofs say nothing of a move that panics.
fn expect_any_season_to_replay(seed: Int, kind: Kind) {
  var rng = random.new(seed), game = Game(seed, kind: kind), history = new_season(seed, kind)
  while not game.is_over {
    move = any_move(game, edit rng)
    if make_move(edit game, move) { history.add(move) }
  }

  for rival in [Shop.bruno, :odile] {
    halves = history.moves.count(move => move is :go_halves(_, partner) and partner == rival)
    expect halves == if game.debtors.has(rival) { 0 } else { 1 }
  }

  expect json.decode<History>(json.encode(history)).replay() == game
  expect game.delivered.all(made => venues.has(made.wedding.venue) and made.route.size > 0)
}

test "a season of any moves reaches its end, and its accepted moves replay it" (seed: Int) {
  expect_any_season_to_replay(seed, :friendly)
}

test "so does a cutthroat season" {
  set_time_limit(3m)
  expect_any_season_to_replay(each(1..=30), :cutthroat)
}
