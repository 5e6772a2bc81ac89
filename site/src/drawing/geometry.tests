import ../rules/streets { lay_streets }

test "a street is drawn between its own ends, and clear of every other address" {
  for street in lay_streets(1) {
    for address in Address.all {
      distance = curve_of(street).distance(position(address))
      expect if street.touches(address) { distance < 0.001 } else { distance > 50.0 }
    }
  }
}

test "a plot holds only land that's nearest to its own address" {
  address = Address.all[each(0..30)]
  for corner in plot_of(address) {
    expect Address.all.min_by(other => position(other).distance(corner)) == address
  }
}
