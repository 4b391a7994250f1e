// Everything on the table is built from convex solids, which a line enters and leaves just once.
import ./space { Ray, Vec }

// Each surface has an inside. A plane's is behind its normal, and a tube has no ends.
pub type Surface =
  | plane(normal: Vec, offset: F64)
  | sphere(center: Vec, radius: F64)
  | tube(center: Vec, axis: Vec, radius: F64)

// The space that is inside all of the surfaces.
pub data Solid { surfaces: List<Surface> }

// A stretch of a ray. It enters at a negative distance if the ray starts inside.
pub data Span { enter: F64, leave: F64 }

const far = 1e9
const everywhere = Span { enter: -far, leave: far }
const nowhere = Span { enter: far, leave: -far }

pub fn plane_through(point: Vec, normal: Vec) -> Surface { :plane(normal, normal.dot(point)) }

pub fn ball(center: Vec, radius: F64) -> Solid { Solid { surfaces: [:sphere(center, radius)] } }

pub fn rod(from: Vec, to: Vec, radius: F64) -> Solid {
  axis = (to - from).normalize_or_zero()
  Solid {
    surfaces: [:tube(from, axis, radius), plane_through(from, -axis), plane_through(to, axis)],
  }
}

// Returns none unless the ray is inside the solid somewhere between its origin and the limit.
pub fn Solid.span(self, ray: Ray, limit: F64) -> Span? {
  var enter = -far, leave = far
  for surface in @surfaces {
    span = surface.span(ray)
    if span.enter > enter { enter = span.enter }
    if span.leave < leave { leave = span.leave }
    if enter >= leave or leave <= 0.0 or enter >= limit { return none }
  }

  Span { enter, leave }
}

pub fn Solid.contains(self, point: Vec) -> Bool {
  @surfaces.all(surface => surface.height_of(point) < 0.0)
}

// The outward normal at a point on the solid's skin.
pub fn Solid.normal_at(self, point: Vec) -> Vec {
  nearest =
    @surfaces.max_by(surface => surface.height_of(point)) else panic("a solid has a surface")
  match nearest {
    :plane(normal, _) => normal
    :sphere(center, radius) => (point - center) / radius
    :tube(center, axis, radius) => across(point - center, axis) / radius
  }
}

// How far outside the surface a point is. It's negative for a point inside.
fn Surface.height_of(self, point: Vec) -> F64 {
  match self {
    :plane(normal, offset) => normal.dot(point) - offset
    :sphere(center, radius) => (point - center).length_squared().sqrt() - radius
    :tube(center, axis, radius) => across(point - center, axis).length_squared().sqrt() - radius
  }
}

fn Surface.span(self, ray: Ray) -> Span {
  match self {
    :plane(normal, offset) => span_below(normal.dot(ray.origin) - offset, normal.dot(ray.direction))
    :sphere(center, radius) => span_within(ray.origin - center, ray.direction, radius)
    :tube(center, axis, radius) =>
      span_within(across(ray.origin - center, axis), across(ray.direction, axis), radius)
  }
}

// Solves height + climb * t < 0.
fn span_below(height: F64, climb: F64) -> Span {
  if climb > 0.0 { return Span { enter: -far, leave: -height / climb } }
  if climb < 0.0 { return Span { enter: -height / climb, leave: far } }
  if height < 0.0 { everywhere } else { nowhere }
}

// Solves |start + step * t| < radius.
fn span_within(start: Vec, step: Vec, radius: F64) -> Span {
  a = step.length_squared()
  b = start.dot(step)
  c = start.length_squared() - radius * radius
  if a < 1e-12 {
    return if c < 0.0 { everywhere } else { nowhere }
  }

  discriminant = b * b - a * c
  if discriminant <= 0.0 { return nowhere }
  root = discriminant.sqrt()
  Span { enter: (-b - root) / a, leave: (-b + root) / a }
}

// The part of an offset that is at right angles to an axis.
fn across(offset: Vec, axis: Vec) -> Vec { offset - axis * offset.dot(axis) }
