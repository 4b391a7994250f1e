// The lines that explain a round. Each bent one is the path that colored a spot in the picture.
import ../light/camera { Spot }
import ../light/optics { LightPath }
import ../light/space { Vec, degrees_between }
import ../light/world { Medium, Scene }

// The corners of a path in the order that its light passes them, which ends at the eye.
pub fn corners_of(path: LightPath) -> List<Vec> {
  [path.last().end()] + path.legs.reversed().map(leg => leg.ray.origin)
}

// Where something at this spot would be if light went straight, and it was as far off as the
// target.
pub fn straight_back(scene: Scene, spot: Spot) -> Vec {
  camera = scene.camera
  sight = camera.line_of_sight(spot)
  sight.at(
    (scene.target.center - camera.eye).dot(camera.forward) / sight.direction.dot(camera.forward)
  )
}

// The start of a line, up to a share of its length.
pub fn first_part(corners: [Vec], share: F64) -> List<Vec> {
  lengths = List.filled_by(corners.size - 1, i => (corners[i + 1] - corners[i]).length())
  var left = lengths.sum() * share
  for i, length in lengths {
    if left < length {
      return corners[..=i] + [corners[i].mix(corners[i + 1], left / length)]
    }

    left -= length
  }

  corners
}

pub data Bend { from: Medium, into: Medium, degrees: F64, place: Vec, normal: Vec }

// The bends in the order that the light meets them. A glass wall is so thin that its two faces
// count as one bend, between whatever is on either side.
pub fn bends_in(path: LightPath) -> List<Bend> {
  legs = path.legs.filter(leg => leg.medium != :glass)
  var bends = List<Bend>()
  for i in reverse 1..legs.size {
    (from, into) = (legs[i], legs[i - 1])
    degrees = degrees_between(from.ray.direction, into.ray.direction)

    // A wall with air on both sides hardly turns light, except at its rim.
    if from.medium == into.medium and degrees < 0.5 { continue }
    bends.push(Bend {
      from: from.medium,
      into: into.medium,
      degrees,
      place: into.end(),
      normal: into.normal,
    })
  }

  bends
}
