expect Direction { azimuth: 27_000, elevation: 1000 }.flipped()
  == Direction { azimuth: 9000, elevation: 17_000 }

expect Direction { azimuth: 18_000, elevation: 9000 }.flipped()
  == Direction { azimuth: 0, elevation: 9000 }

expect turn_between(35_900, 100) == 200
expect turn_between(100, 35_900) == -200

// Returns the unit vector east, north and up.
fn unit_vector(direction: Direction) -> (F64, F64, F64) {
  azimuth = (F64(direction.azimuth) / 100.0).to_radians()
  elevation = (F64(direction.elevation) / 100.0).to_radians()
  (elevation.cos() * azimuth.sin(), elevation.cos() * azimuth.cos(), elevation.sin())
}

test "a flipped direction points at the same part of the sky" (direction: Direction) {
  (east, north, up) = unit_vector(direction)
  flipped = unit_vector(direction.flipped())
  expect (east - flipped.0).abs() + (north - flipped.1).abs() + (up - flipped.2).abs() < 1e-9
}
