// Checks traced light against a plain model of the glassware. The model calls none of the tracer's
// geometry and has its own measurements, so that a slip in either shows up as a difference.
import ../known { puzzle_for }
import ./camera { Spot }
import ./optics { Leg, trace }
import ./space { up, vec }

// How far a point is outside a vessel's side. It's negative within it.
fn outside_by(vessel: Vessel, point: Vec) -> F64 {
  (offset, turn) = (point - vessel.foot, vessel.turn.to_radians())
  ahead = offset.x * turn.sin() + offset.z * turn.cos()
  aside = (offset.x * turn.cos() - offset.z * turn.sin()).abs()
  match vessel.shape {
    :tumbler => ahead.hypot(aside) - vessel.radius
    :bowl => ahead.hypot(aside).hypot(offset.y - 0.84 * vessel.radius) - vessel.radius
    :tank => max(ahead.abs() - vessel.radius, aside - 1.45 * vessel.radius)
    :prism => max(ahead, (aside * 3.0.sqrt() - ahead) / 2.0) - vessel.radius
  }
}

fn plain_medium(scene: Scene, fill: F64, point: Vec) -> Medium {
  for i, vessel in scene.vessels() {
    gap = outside_by(vessel, point)
    if gap > 0.0 or point.y > vessel.height { continue }
    if gap > -0.16 or point.y < 0.4 { return :glass }
    share = if i == 0 { fill } else { 1.0 }
    if vessel.layers.first_where(layer => point.y - 0.4 < (layer.top - 0.4) * share)
        is some(layer) {
      return :liquid(layer.liquid)
    }
  }

  :air
}

// Any surface that isn't the side of a vessel is level.
fn plain_normal(scene: Scene, point: Vec) -> Vec {
  for vessel in scene.vessels() {
    gap = outside_by(vessel, point)
    if gap.abs() > 1e-9 and (gap + 0.16).abs() > 1e-9 { continue }
    slopes = [vec(1e-6, 0, 0), vec(0, 1e-6, 0), vec(0, 0, 1e-6)].map(
      step => outside_by(vessel, point + step) - outside_by(vessel, point - step)
    )
    return vec(slopes[0], slopes[1], slopes[2]).normalize_or_zero()
  }

  up
}

// Snell's law as a schoolbook has it, by the sines of the two angles.
fn plain_direction_after(scene: Scene, fill: F64, leg: Leg) -> Vec {
  (point, incoming) = (leg.end(), leg.ray.direction)
  normal = plain_normal(scene, point)
  through = normal * incoming.dot(normal)
  along = incoming - through
  onward = through.normalize_or_zero()
  far_side = plain_medium(scene, fill, point + onward * 1e-7)
  sine = along.length() * leg.medium.index() / far_side.index()
  if sine > 1.0 { return along - through }
  along.normalize_or_zero() * sine + onward * sine.asin().cos()
}

fn is_in_target(target: Target, point: Vec) -> Bool {
  offset = point - target.center
  (along, across) = (offset.dot(target.lean).abs(), offset.cross(target.lean).length())
  match target.thing {
    :straw => along < 0.55 and across < 0.42
    :coin => along < 0.12 and across < 1.15
    :cherry => offset.length() < 1.0
    :marble => offset.length() < 0.85
  }
}

fn is_in_stem(target: Target, point: Vec) -> Bool {
  offset = point - target.center
  (along, across) = (offset.dot(target.lean), offset.cross(target.lean).length())
  match target.thing {
    :straw => 0.55 < along < 17.0 and across < 0.38
    :cherry => 0.55 < along < 2.9 and across < 0.07
    :coin | :marble => false
  }
}

fn check_path(scene: Scene, fill: F64, legs: [Leg]) {
  for i, leg in legs {
    // A leg that went straight through a surface or the target would be caught partway along.
    for step in 0..20 {
      point = leg.ray.at(leg.length * (F64(step) + 0.01) / 19.02)
      expect plain_medium(scene, fill, point) == leg.medium
      expect point.y > 0.0 and not is_in_target(scene.target, point)
      expect not is_in_stem(scene.target, point)
    }

    beyond = leg.ray.at(leg.length + 1e-7)
    expect (leg.obstacle == :target) == is_in_target(scene.target, beyond)
    expect (leg.obstacle == :stem) == is_in_stem(scene.target, beyond)
    next = legs.get(i + 1) else return
    expect (next.ray.origin - leg.end()).length() < 1e-5
    expect (next.ray.direction - plain_direction_after(scene, fill, leg)).length() < 1e-6
  }
}

test "in each round of a flight, at any level, light goes where a plain model says" {
  set_time_limit(2m)
  puzzle = puzzle_for(each(0..8), seed: 77)
  scene = puzzle.scene
  grid = List.filled_by(60 * 45, i => Spot { x: F64(i % 60) * 13.5, y: F64(i / 60) * 13.5 })
  for fill in [1.0, 0.37, 0.0] {
    world = World.of(scene, fill)
    for spot in grid + puzzle.images + [puzzle.truth()] {
      path = trace(world, scene.camera.line_of_sight(spot))
      check_path(scene, fill, path.legs)

      // Only light that is trapped in the glass may stop short of something opaque.
      expect path.last().obstacle != :clear or path.legs.size > 24
    }
  }
}
