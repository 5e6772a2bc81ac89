import ../rules/streets { lay_streets }

test "a street is drawn between its own ends, and clear of every other address" {
  for street in lay_streets(1) {
    for address in Address.all {
      distance = curve_of(street).distance(position(address))
      expect if street.touches(address) { distance < 0.001 } else { distance > 50.0 }
    }
  }
}

test "a plot holds only land that's nearest to its own address" {
  address = Address.all[each(0..30)]
  for corner in plot_of(address) {
    expect Address.all.min_by(other => position(other).distance(corner)) == address
  }
}

test "every street has pearls, and none of them reaches a digit" {
  for street in lay_streets(1) {
    pearls = pearls_along(street)
    expect pearls.size >= 4
    for address in Address.all {
      for shop in Shop.all {
        // A pearl's radius is 6.4 with its outline, and a large digit reaches 8 from its middle.
        expect pearls.all(pearl => pearl.distance(limit_position(address, shop)) > 6.4 + 8.0)
      }
    }
  }
}
