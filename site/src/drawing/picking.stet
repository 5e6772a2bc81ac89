// Works out what a point on the map is meant to choose.
import ../rules/game { Game }
import ../rules/town { Address }
import ../rules/weddings { Wedding }
import ./geometry { Point, curve_of, heart_position, position }

pub type Target = wedding(Address) | street(Int)

// `weddings` are those whose hearts are on show.
pub fn target_at(game: Game, weddings: [Wedding], point: Point) -> Target? {
  if game.is_over { return none }
  for wedding in weddings {
    is_on_heart = heart_position(wedding.venue).distance(point) < 24.0
    if is_on_heart or is_on_landmark(wedding.venue, point) { return :wedding(wedding.venue) }
  }

  // Several streets meet under a landmark, so there's no telling which was meant.
  if Address.all.any(address => is_on_landmark(address, point)) { return none }

  var nearest: Target? = none, least = 22.0
  for id, street in game.streets {
    distance = curve_of(street).distance(point)
    if distance < least { (nearest, least) = (:street(id), distance) }
  }

  nearest
}

fn is_on_landmark(address: Address, point: Point) -> Bool {
  position(address).plus(0.0, -5.0).distance(point) < 32.0
}
