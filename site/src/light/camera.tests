import ./space { vec }

test "a centimeter is 30 pixels from 30 cm away" {
  camera = Camera.facing(vec(0, 5, 0), 30, 0)
  expect camera.spot_of(vec(2, 6, 0)).distance_to(Spot { x: 460, y: 270 }) < 1e-9
}

test "every point on a line of sight is seen at its spot" (x: u8, y: u8) {
  camera = Camera.facing(vec(0, 5, 0), 30, each(0.0, 20.0, 55.0))
  spot = Spot { x: F64(x) * 3.0, y: F64(y) * 2.0 }
  expect camera.spot_of(camera.line_of_sight(spot).at(41)).distance_to(spot) < 1e-9
}

test "a line is carried on to whichever edge it meets first" {
  (right, down, x, y) = each(
    (10.0, 0.0, 800.0, 300.0),
    (0.0, -10.0, 400.0, 0.0),
    (10.0, 10.0, 700.0, 600.0),
    (-20.0, 5.0, 0.0, 400.0),
    (-5.0, -20.0, 325.0, 0.0),
  )
  expect middle.edge_beyond(middle.moved(right, down)) == Spot { x, y }
}
