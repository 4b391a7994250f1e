import ./camera { middle }
import ./samples { coin_in_tank }
import ./space { degrees_between, up, vec }
import ./vessel { Layer, Shape, Vessel }
import ./world { Scene }

fn sine_to(normal: Vec, leg: Leg) -> F64 { leg.ray.direction.cross(normal).length() }

fn standing(vessel: Vessel) -> World { World.of(Scene { ..coin_in_tank(), vessel }, 1) }

test "light that meets water at 45° goes on at 32.1°, and finds the coin" {
  scene = coin_in_tank()
  path = trace(World.of(scene, 1), scene.camera.line_of_sight(middle))
  expect path.reaches_target() and path.last().medium == :liquid(:water)
  expect degrees_between(path.last().ray.direction, -up).is_near(32.118, 0.001)
}

test "once the water has gone, the same line of sight goes straight over the coin" {
  scene = coin_in_tank()
  empty = World.of(scene, 0)
  expect trace(empty, scene.camera.line_of_sight(middle)).last().obstacle == :tabletop
  expect trace(empty, Ray.between(scene.camera.eye, scene.target.center)).reaches_target()
}

test "a tank's parallel walls shift light sideways without turning it" {
  ray = Ray.between(vec(-10, 4, 17), vec(-4, 4, 9))
  path = trace(World.of(coin_in_tank(), 1), ray)
  expect path.legs.map(leg => leg.medium) == [:air, :glass, :liquid(:water), :glass, :air]
  expect degrees_between(path.last().ray.direction, ray.direction) < 1e-6

  // The sine is 0.6 in air, so the tangent is 0.42963 in 0.32 cm of glass, and 0.50549 in the
  // water.
  expect path.last().ray.origin.x.is_near(-4.0 + 0.32 * 0.42963 + 17.68 * 0.50549, 0.001)
}

test "a round glass of water is a lens" {
  world = standing(Vessel { ..coin_in_tank().vessel, shape: :tumbler, radius: 4 })
  path = trace(world, Ray { origin: vec(2, 4, 20), direction: vec(0, 0, -1) })

  // Each side turns it by (30° − 19.205°) + (20.039° − 23.055°).
  expect degrees_between(path.last().ray.direction, vec(0, 0, -1)).is_near(15.558, 0.01)
  expect path.last().ray.direction.x < 0.0
}

test "light can't leave water at more than 48.75° from the vertical" {
  expect refract(vec(48.7.to_radians().sin(), 48.7.to_radians().cos(), 0), -up, 1.33) is not none
  expect refract(vec(48.8.to_radians().sin(), 48.8.to_radians().cos(), 0), -up, 1.33) is none
}

test "every path is unbroken, and keeps Snell's law at each surface" (x: u8, y: u8, turn: u8) {
  layers: List<Layer> = [Layer { liquid: :honey, top: 3 }, Layer { liquid: :water, top: 6 }]
  world = standing(Vessel {
    shape: Shape.all[each(0..4)],
    foot: vec(0, 0, 0),
    radius: 5,
    height: 7,
    turn: F64(turn),
    layers,
  })

  aim = vec(F64(x) / 25.0 - 5.0, F64(y) / 30.0, 0)
  legs = trace(world, Ray.between(vec(0, 18, 25), aim)).legs
  for i in 1..legs.size {
    (before, after) = (legs[i - 1], legs[i])
    expect (after.ray.origin - before.end()).length() < 1e-5
    expect after.ray.direction.length().is_near(1, 1e-6)
    expect (before.medium.index() * sine_to(before.normal, before)).is_near(
      after.medium.index() * sine_to(before.normal, after),
      1e-6,
    )
  }
}
