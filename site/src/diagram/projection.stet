// Flattens the scene onto the diagram, with the player's eye at the left.
import vectors { vec2 }

import ../light/space { Vec, vec }
import ../light/target { Target }
import ../light/vessel { Vessel }
import ../light/world { Scene }

pub const diagram_width = 520.0
pub const diagram_height = 290.0
const margin = 24.0

pub type Point = vectors.Vec2<F64>

// `tilt` goes from 0 for a side view to 1 for a view from above. `zoom` goes from 0, which takes in
// the eye, to 1 for a close-up of the vessel.
pub data Vantage { tilt: F64 = 0.0, zoom: F64 = 0.0 }

// Eases from one vantage to another, as `time` goes from 0 to 1.
pub fn Vantage.toward(self, other: Vantage, time: F64) -> Vantage {
  if time >= 1.0 { return other }
  share = time * time * (3.0 - 2.0 * time)
  Vantage { tilt: @tilt + (other.tilt - @tilt) * share, zoom: @zoom + (other.zoom - @zoom) * share }
}

pub data Projection { tilt: F64, scale: F64 = 1.0, origin: Point = vec2(0.0, 0.0) }

// The framing ignores where the target is, so that it gives nothing away. A close-up takes in the
// places in `also` too.
pub fn Projection.of(scene: Scene, vantage: Vantage, also: [Vec] = []) -> Projection {
  vessel = scene.vessel
  var points = skin_of(vessel, 0, vessel.height)
  if scene.target.thing == :cherry { points.push(vec(0, 0, -vessel.reach() - 7.5)) }
  close = fitted(points + also, vantage.tilt)
  wide = fitted(points + [scene.camera.eye], vantage.tilt)
  Projection {
    tilt: vantage.tilt,
    scale: wide.scale + (close.scale - wide.scale) * vantage.zoom,
    origin: wide.origin.mix(close.origin, vantage.zoom),
  }
}

pub proof fn framing_gives_nothing_away(scene: Scene, vantage: Vantage, moved: Target) {
  require moved.thing == scene.target.thing

  claim identical(
    Projection.of(Scene { ..scene, target: moved }, vantage),
    Projection.of(scene, vantage),
  )
}

pub fn Projection.point(self, place: Vec) -> Point {
  angle = (@tilt * 90.0).to_radians()
  @origin + vec2(-place.z, place.x * angle.sin() - place.y * angle.cos()) * @scale
}

// The outline of the part of a vessel that lies between two heights.
pub fn Projection.outline(self, vessel: Vessel, bottom: F64, top: F64) -> List<Point> {
  points =
    skin_of(vessel, bottom, top).map(place => @point(place)).sorted_by(point => (point.x, point.y))
  half_hull(points) + half_hull(points.reversed())
}

fn fitted(places: [Vec], tilt: F64) -> Projection {
  points = places.map(place => Projection { tilt }.point(place))
  var low = points[0], high = points[0]
  for point in points {
    low = low.min(point)
    high = high.max(point)
  }

  size = high - low
  scale = min((diagram_width - 2.0 * margin) / size.x, (diagram_height - 2.0 * margin) / size.y)
  Projection {
    tilt,
    scale,
    origin: (vec2(diagram_width, diagram_height) - (low + high) * scale) / 2.0,
  }
}

fn skin_of(vessel: Vessel, bottom: F64, top: F64) -> List<Vec> {
  steps = if vessel.shape == :bowl { 14 } else { 1 }
  heights = List.filled_by(steps + 1, i => bottom + (top - bottom) * F64(i) / F64(steps))
  heights.flat_map(y => vessel.ring(y))
}

// One side of the convex hull of sorted points, by Andrew's monotone chain.
fn half_hull(points: [Point]) -> List<Point> {
  var chain = List<Point>()
  for point in points {
    while chain is [.., a, b] and (b - a).cross(point - a) <= 0.0 { _ = chain.pop() }
    chain.push(point)
  }

  chain
}
