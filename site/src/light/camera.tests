import ./space { vec }

test "a centimeter is 30 pixels from 30 cm away" {
  camera = Camera.facing(vec(0, 5, 0), 30, 0)
  expect camera.spot_of(vec(2, 6, 0)).distance_to(Spot { x: 460, y: 270 }) < 1e-9
}

test "every point on a line of sight is seen at its spot" (x: u8, y: u8) {
  camera = Camera.facing(vec(0, 5, 0), 30, each(0.0, 20.0, 55.0))
  spot = Spot { x: F64(x) * 3.0, y: F64(y) * 2.0 }
  expect camera.spot_of(camera.line_of_sight(spot).at(41)).distance_to(spot) < 1e-9
}
