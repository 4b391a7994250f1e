import ./camera { middle }
import ./samples { coin_in_tank }
import ./space { degrees_between, up, vec }
import ./vessel { Layer, Liquid, Shape, Vessel }
import ./world { Scene }

fn sine_to(normal: Vec, leg: Leg) -> F64 { leg.ray.direction.cross(normal).length() }

fn standing(vessel: Vessel) -> World { World.of(Scene { ..coin_in_tank(), vessel }, 1) }

test "light that meets water at 45° goes on at 32.1°, and finds the coin" {
  scene = coin_in_tank()
  path = trace(World.of(scene, 1), scene.camera.line_of_sight(middle))
  expect path.reaches_target() and path.last().medium == :liquid(:water)
  expect degrees_between(path.last().ray.direction, -up).is_near(32.118, 0.001)
}

// These are asin(sin 45° / n), for indexes of 1.33, 1.38, 1.42, 1.45 and 1.49.
table degrees_in(liquid: Liquid) -> F64 {
  :water   => 32.118
  :mint    => 30.824
  :curacao => 29.865
  :rose    => 29.187
  :honey   => 28.331
}

test "each liquid bends light by its own amount" {
  scene = coin_in_tank()
  for liquid in Liquid.all {
    world = standing(Vessel { ..scene.vessel, layers: [Layer { liquid, top: 8.53 }] })
    wet = trace(world, scene.camera.line_of_sight(middle)).legs[2]
    expect wet.medium == :liquid(liquid)
    expect degrees_between(wet.ray.direction, -up).is_near(degrees_in(liquid), 0.001)
  }
}

test "light bends again where water lies on honey, and both layers thin as they drain" {
  layers: List<Layer> = [Layer { liquid: :honey, top: 3.4 }, Layer { liquid: :water, top: 8.4 }]
  scene = Scene { ..coin_in_tank(), vessel: Vessel { ..coin_in_tank().vessel, layers } }
  (fill, air, water, honey) = each((1.0, 3.6, 5.0, 3.0), (0.5, 7.6, 2.5, 1.5))
  legs = trace(World.of(scene, fill), Ray.between(vec(5, 12, 8), vec(5, 11, 7))).legs
  expect legs.map(leg => leg.medium) == [:air, :air, :liquid(:water), :liquid(:honey), :glass]

  // For each centimeter down, it goes back by 1 in air, 0.62773 in water and 0.53915 in honey.
  expect legs[3].end().z.is_near(8.0 - air - water * 0.62773 - honey * 0.53915, 0.001)
}

test "once the water has gone, the same line of sight goes straight over the coin" {
  scene = coin_in_tank()
  empty = World.of(scene, 0)
  expect trace(empty, scene.camera.line_of_sight(middle)).last().obstacle == :tabletop
  expect trace(empty, Ray.between(scene.camera.eye, scene.target.center)).reaches_target()
}

test "a tank's parallel walls shift light sideways without turning it" {
  ray = Ray.between(vec(-10, 4, 17), vec(-4, 4, 9))
  path = trace(World.of(coin_in_tank(), 1), ray)
  expect path.legs.map(leg => leg.medium) == [:air, :glass, :liquid(:water), :glass, :air]
  expect degrees_between(path.last().ray.direction, ray.direction) < 1e-6

  // The sine is 0.6 in air, so the tangent is 0.42963 in 0.32 cm of glass, and 0.50549 in the
  // water.
  expect path.last().ray.origin.x.is_near(-4.0 + 0.32 * 0.42963 + 17.68 * 0.50549, 0.001)
}

test "a round glass of water is a lens" {
  world = standing(Vessel { ..coin_in_tank().vessel, shape: :tumbler, radius: 4 })
  path = trace(world, Ray { origin: vec(2, 4, 20), direction: vec(0, 0, -1) })

  // Each side turns it by (30° − 19.205°) + (20.039° − 23.055°).
  expect degrees_between(path.last().ray.direction, vec(0, 0, -1)).is_near(15.558, 0.01)
  expect path.last().ray.direction.x < 0.0
}

test "light can't leave water at more than 48.75° from the vertical" {
  expect refract(vec(48.7.to_radians().sin(), 48.7.to_radians().cos(), 0), -up, 1.33) is not none
  expect refract(vec(48.8.to_radians().sin(), 48.8.to_radians().cos(), 0), -up, 1.33) is none
}

test "every path is unbroken, and keeps Snell's law at each surface" (x: u8, y: u8, turn: u8) {
  layers: List<Layer> = [Layer { liquid: :honey, top: 3 }, Layer { liquid: :water, top: 6 }]
  world = standing(Vessel {
    shape: Shape.all[each(0..4)],
    foot: vec(0, 0, 0),
    radius: 5,
    height: 7,
    turn: F64(turn),
    layers,
  })

  aim = vec(F64(x) / 25.0 - 5.0, F64(y) / 30.0, 0)
  legs = trace(world, Ray.between(vec(0, 18, 25), aim)).legs
  for i in 1..legs.size {
    (before, after) = (legs[i - 1], legs[i])
    expect (after.ray.origin - before.end()).length() < 1e-5
    expect after.ray.direction.length().is_near(1, 1e-6)
    expect (before.medium.index() * sine_to(before.normal, before)).is_near(
      after.medium.index() * sine_to(before.normal, after),
      1e-6,
    )
  }
}
