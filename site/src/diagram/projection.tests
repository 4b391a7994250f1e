import ../known { puzzle_for }
import ../light/samples { coin_in_tank }
import ../light/vessel { Shape }

test "from the side up is up, from above the player's right is down, and further is always right" {
  expect Projection { tilt: 0 }.point(vec(1, 2, -3)) == vec2(3.0, -2.0)
  expect (Projection { tilt: 1 }.point(vec(1, 2, -3)) - vec2(3.0, 1.0)).length() < 1e-9
}

test "the wide view holds the eye and the vessel, at any tilt" {
  scene = coin_in_tank()
  projection = Projection.of(scene, Vantage { tilt: each(0.0, 0.4, 1.0) })
  for point in projection.outline(scene.vessel, 0, 9) + [projection.point(scene.camera.eye)] {
    expect 20.0 < point.x < diagram_width - 20.0 and 20.0 < point.y < diagram_height - 20.0
  }
}

test "every view holds a dealt target" {
  set_time_limit(2m)
  scene = puzzle_for(each(0..32), seed: 77).scene
  for (tilt, zoom) in [(0.0, 0.0), (0.0, 1.0), (1.0, 0.0), (1.0, 1.0)] {
    point = Projection.of(scene, Vantage { tilt, zoom }).point(scene.target.center)
    expect 20.0 < point.x < diagram_width - 20.0 and 20.0 < point.y < diagram_height - 20.0
  }
}

test "a tank's outline from the side is as large as its end wall" {
  outline = Projection { tilt: 0 }.outline(coin_in_tank().vessel, 0, 9)
  var area = 0.0
  for i, point in outline { area += point.cross(outline[(i + 1) % outline.size]) / 2.0 }
  expect area.is_near(18.0 * 9.0, 1e-6)
}

test "the diagram's vessel has the same skin as the one that light is traced through" {
  vessel = Vessel { ..coin_in_tank().vessel, shape: Shape.all[each(0..4)], turn: 25 }
  for place in skin_of(vessel, 0.1, 8.9) {
    outward = vec(place.x, 0, place.z) * 0.001
    expect vessel.body().contains(place - outward) and not vessel.body().contains(place + outward)
  }
}
