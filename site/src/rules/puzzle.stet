import ../light/camera { Spot }
import ../light/optics { LightPath }
import ../light/world { Scene }
import ./images { find_images, light_at }

// A scene that is fit to be played. `images` are the spots where its target seems to be.
pub type Puzzle { pub readonly scene: Scene, pub readonly images: List<Spot> }
  // Some of the target is visible from the player's viewpoint.
  claim @images.size >= 1
  claim every image in @images { is_seen_at(@scene, image) }
  // The answer is in the picture, and the target shows there once it's drained, but not before.
  claim is_revealed_by_draining(@scene)

// An image that is nearer than this to the truth would leave the player nothing to correct.
const least_shift_mm = 14.0

// A lens can smear a target right across the glass, and then it doesn't seem to be anywhere.
const widest_image = 200

// Returns none unless the target can be seen, and the scene makes a fair question.
pub fn Puzzle.of(scene: Scene) -> Puzzle? {
  claim if result is some(made) { identical(made.scene, scene) }

  if not is_revealed_by_draining(scene) { return none }
  found = find_images(scene)
  if found.any(image => image.extent > widest_image) { return none }

  // A reflection in a wall may show too, but marks are only judged against bent light.
  images = found.map(image => image.spot).filter(spot => not is_mirrored(light_at(scene, spot)))
  if images.is_empty() or not images.all(image => is_seen_at(scene, image)) { return none }
  puzzle = Puzzle { scene, images }
  if not is_recognizable(scene, images[0]) or not images.all(image => puzzle.is_fair(image)) {
    return none
  }

  puzzle
}

// The right answer, which is where the target would be seen if light went straight.
pub fn Puzzle.truth(self) -> Spot { @scene.camera.spot_of(@scene.target.center) }

pub proof fn draining_shows_the_target_at_the_truth(puzzle: Puzzle) {
  claim light_at(puzzle.scene, puzzle.truth(), fill: 0).last().obstacle == :target
}

// It's measured across the line of sight, as far away as the target.
pub fn Puzzle.mm_from_truth(self, spot: Spot) -> F64 {
  spot.distance_to(@truth()) * @scene.camera.pixel_size_at(@scene.target.center) * 10.0
}

// The image that a player most likely started from.
pub fn Puzzle.image_nearest(self, mark: Spot) -> Spot {
  claim any image in @images { identical(image, result) }
  claim every image in @images { not (image.distance_to(mark) < result.distance_to(mark)) }

  @images.min_by(image => image.distance_to(mark)) else panic("a puzzle has an image")
}

fn is_seen_at(scene: Scene, spot: Spot) -> Bool {
  claim if result { 0.0 <= spot.x <= 800.0 and 0.0 <= spot.y <= 600.0 }
  claim if result { light_at(scene, spot).last().obstacle == :target }

  spot.is_in_picture() and light_at(scene, spot).reaches_target()
}

fn is_revealed_by_draining(scene: Scene) -> Bool {
  spec answer = scene.camera.spot_of(scene.target.center)
  claim if result { 0.0 <= answer.x <= 800.0 and 0.0 <= answer.y <= 600.0 }
  claim if result { light_at(scene, answer, fill: 0).last().obstacle == :target }
  claim if result { light_at(scene, answer, fill: 1).last().obstacle != :target }

  truth = scene.camera.spot_of(scene.target.center)
  truth.is_in_picture(margin: 40)
    and not is_seen_at(scene, truth)
    and light_at(scene, truth, fill: 0).reaches_target()
}

// A recognizable image shows the target's middle, and isn't squeezed to a thread.
fn is_recognizable(scene: Scene, image: Spot) -> Bool {
  center = scene.target.center
  around = [image.moved(-8, 0), image.moved(8, 0), image.moved(0, -8), image.moved(0, 8)]
  (light_at(scene, image).last().ray.nearest_to(center) - center).length() < 0.1
    and around.all(spot => is_seen_at(scene, spot))
}

// A fair image is well away from the truth. It's made by the round's own vessel, so that the score
// is put down to the right one.
fn Puzzle.is_fair(self, image: Spot) -> Bool {
  legs = light_at(@scene, image).legs
  body = @scene.vessel.body()
  @mm_from_truth(image) >= least_shift_mm
    and legs.any(leg => leg.medium is :liquid(_))
    and legs.all(leg => leg.medium == :air or body.contains(leg.ray.origin))
}

fn is_mirrored(path: LightPath) -> Bool {
  for i in 1..path.legs.size {
    normal = path.legs[i - 1].normal
    if normal.dot(path.legs[i - 1].ray.direction) * normal.dot(path.legs[i].ray.direction) < 0.0 {
      return true
    }
  }

  false
}
