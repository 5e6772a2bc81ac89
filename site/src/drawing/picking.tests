import ../rules/town { venues }

test "the middle of every street can be clicked, wherever the weddings are" {
  game = Game(2)
  for id, street in game.streets {
    middle = curve_of(street).at(0.5)
    expect target_at(game, game.weddings, middle) == :street(id)
    expect venues.filter(venue => heart_position(venue).distance(middle) < 24.0) == []
  }
}
