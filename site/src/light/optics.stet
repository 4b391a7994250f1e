// The page's one refraction calculation. The picture, the sunlight, the search for the target and
// the diagram's rays all come from `trace`, and Snell's law is private to this file.
import ./camera { Spot }
import ./hit { Obstacle, first_hit }
import ./space { Ray, Vec }
import ./world { Medium, Scene, World }

// A straight part of a light path. `obstacle` and `normal` describe the surface at its end.
pub data Leg { ray: Ray, length: F64, medium: Medium, obstacle: Obstacle, normal: Vec }

pub fn Leg.end(self) -> Vec { @ray.at(@length) }

pub data LightPath { legs: List<Leg> } where legs.size >= 1

pub fn LightPath.last(self) -> Leg { @legs[@legs.size - 1] }

pub fn LightPath.reaches_target(self) -> Bool { @last().obstacle == :target }

// Light can be trapped inside a glass wall, so a path is given up after this many legs.
const max_legs = 24

// Each leg starts this far from the last one's surface, so that it doesn't meet that again.
const clearance = 1e-6

// Follows a ray from the air until it meets something opaque. Light takes the same path in both
// directions, so following a line of sight finds where its light came from.
pub fn trace(world: World, ray: Ray) -> LightPath {
  var legs = List<Leg>()
  legs.reserve(8)
  var leg = leg_along(world, ray, :air)
  while leg.obstacle == :clear and legs.size < max_legs {
    legs.push(leg)
    leg = leg_after(world, leg)
  }

  legs.push(leg)
  LightPath { legs }
}

// The light that reaches the player from one spot in the picture.
pub fn light_at(scene: Scene, spot: Spot, fill: F64 = 1.0) -> LightPath {
  Observer.of(scene, fill: fill).light_at(spot)
}

// `light_at` builds the scene's solids on every call. This keeps them, for looking at many spots.
pub type Observer { pub readonly scene: read Scene, world: World }

pub fn Observer.of(scene: Scene, fill: F64 = 1.0) -> Observer {
  Observer { scene, world: World.of(scene, fill) }
}

pub fn Observer.light_at(self, spot: Spot) -> LightPath {
  trace(@world, @scene.camera.line_of_sight(spot))
}

fn leg_along(world: World, ray: Ray, medium: Medium) -> Leg {
  hit = first_hit(world, ray)
  Leg { ray, length: hit.distance, medium, obstacle: hit.obstacle, normal: hit.normal }
}

fn leg_after(world: World, leg: Leg) -> Leg {
  incoming = leg.ray.direction
  facing = if leg.normal.dot(incoming) < 0.0 { leg.normal } else { -leg.normal }
  beyond = leg.end() - facing * clearance
  medium = world.medium_at(beyond)
  if refract(incoming, facing, leg.medium.index() / medium.index()) is some(direction) {
    return leg_along(world, Ray { origin: beyond, direction }, medium)
  }

  leg_along(
    world,
    Ray { origin: leg.end() + facing * clearance, direction: reflect(incoming, facing) },
    leg.medium,
  )
}

// Snell's law. `ratio` is the index on this side over the index on the far side. It returns none
// if the light is too slanted to get through, and is all reflected.
fn refract(incoming: Vec, facing: Vec, ratio: F64) -> Vec? {
  cos_in = -incoming.dot(facing)
  cos_out_squared = 1.0 - ratio * ratio * (1.0 - cos_in * cos_in)
  if cos_out_squared < 0.0 { return none }
  incoming * ratio + facing * (ratio * cos_in - cos_out_squared.sqrt())
}

pub fn reflect(incoming: Vec, normal: Vec) -> Vec {
  incoming - normal * (2.0 * incoming.dot(normal))
}
