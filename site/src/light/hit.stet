// Finds what a straight ray meets first.
import ./solid { Solid, Span }
import ./space { Ray, Vec, up, vec }
import ./world { Glassware, World }

// `clear` is a surface of glass or liquid, from which light goes on.
pub type Obstacle = clear | target | stem | tabletop | wall | sky

pub data Hit { obstacle: Obstacle, distance: F64, normal: Vec }

const wall_z = -27.0

pub fn first_hit(world: World, ray: Ray) -> Hit {
  var hit = Hit { obstacle: :sky, distance: 200, normal: up }
  hit.try_plane(:tabletop, -ray.origin.y / ray.direction.y, up)
  hit.try_plane(:wall, (wall_z - ray.origin.z) / ray.direction.z, vec(0, 0, 1))
  for glass in world.glassware { hit.try_glassware(glass, ray) }
  hit.try_solid(:target, world.target, ray)
  if world.stem is some(stem) { hit.try_solid(:stem, stem, ray) }
  hit
}

fn Hit.try_plane(edit self, obstacle: Obstacle, distance: F64, normal: Vec) {
  if 0.0 < distance < @distance { self = Hit { obstacle, distance, normal } }
}

fn Hit.try_solid(edit self, obstacle: Obstacle, solid: Solid, ray: Ray) {
  if solid.span(ray, @distance) is some(span) { @try_span(obstacle, solid, ray, span) }
}

fn Hit.try_span(edit self, obstacle: Obstacle, solid: Solid, ray: Ray, span: Span) {
  distance = if span.enter > 0.0 { span.enter } else { span.leave }
  if distance < @distance {
    self = Hit { obstacle, distance, normal: solid.normal_at(ray.at(distance)) }
  }
}

fn Hit.try_glassware(edit self, glass: Glassware, ray: Ray) {
  span = glass.body.span(ray, @distance) else return
  @try_span(:clear, glass.body, ray, span)

  // A ray from outside has to cross the body before it can meet anything within.
  if span.enter > 0.0 { return }
  @try_solid(:clear, glass.hollow, ray)
  for layer in glass.layers {
    @try_plane(:clear, (layer.top - ray.origin.y) / ray.direction.y, up)
  }
}
