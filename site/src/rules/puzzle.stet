import ../light/camera { Spot }
import ../light/optics { Observer, light_at }
import ../light/world { Scene }
import ./images { find_images, find_sightings, shows_middle }
import ./shot { Aim, Shot, correction_of, lean_of }

// A scene that is fit to be played. `images` are the spots where its target seems to be.
pub type Puzzle {
  pub readonly scene: Scene,
  pub readonly images: List<Spot>,
  pub readonly shows_reflection: Bool,
}
  // Some of the target is visible from the player's viewpoint.
  claim @images.size >= 1
  claim every image in @images { is_seen_at(@scene, image) }
  // No two rings are on what looks like the same spot.
  claim every i, a in @images {
    every j, b in @images { i == j or a.distance_to(b) >= 12.0 }
  }
  // The answer is in the picture, and the target shows there once it's drained, but not before.
  claim is_revealed_by_draining(@scene)
  // A player who just marks what they see is told, from the nearest image, that it's too little.
  claim misjudged_sightings(@scene, @images) < speck_size

// An image that is nearer than this to the truth would leave the player nothing to correct.
const least_shift_mm = 14.0

// A lens can smear a target right across the glass, and then it doesn't seem to be anywhere.
const widest_image = 200

// Most scenes have a stray speck of the target in a wall, with fewer sightings than this.
const speck_size = 24

// Returns none unless the target can be seen, and the scene makes a fair question.
pub fn Puzzle.of(scene: Scene) -> Puzzle? {
  claim if result is some(made) { identical(made.scene, scene) }

  if not is_revealed_by_draining(scene) { return none }
  found = find_images(scene)
  if found.any(image => image.extent() > widest_image) { return none }

  // A reflection in a wall may show too, but marks are only judged against bent light.
  images = found.filter(image => not image.is_reflection).map(image => image.spot)
  if images.is_empty() or not images.all(image => is_seen_at(scene, image)) { return none }
  if not is_recognizable(scene, images[0]) or not images.all(image => is_fair(scene, image)) {
    return none
  }

  if misjudged_sightings(scene, images) >= speck_size { return none }
  Puzzle { scene, images, shows_reflection: found.any(image => image.shows_reflection) }
}

// The right answer, which is where the target would be seen if light went straight.
pub fn Puzzle.truth(self) -> Spot { @scene.camera.spot_of(@scene.target.center) }

pub proof fn draining_shows_the_target_at_the_truth(puzzle: Puzzle) {
  claim light_at(puzzle.scene, puzzle.truth(), fill: 0).last().obstacle == :target
}

pub fn Puzzle.mm_from_truth(self, spot: Spot) -> F64 { mm_from_target(@scene, spot) }

// The image that a player most likely started from, if they haven't said.
pub fn Puzzle.image_nearest(self, mark: Spot) -> Spot {
  claim any image in @images { identical(image, result) }
  claim every image in @images { not (image.distance_to(mark) < result.distance_to(mark)) }

  nearest(@images, mark)
}

// An image's place in `images`, which has the largest first.
pub fn Puzzle.rank_of(self, image: Spot) -> Int {
  claim 0 <= result < @images.size and @images[result] == image

  @images.find(image) else panic("the image is one of this puzzle's")
}

fn nearest(images: [Spot], mark: Spot) -> Spot {
  images.min_by(image => image.distance_to(mark)) else panic("a puzzle has an image")
}

// It's measured across the line of sight, as far away as the target.
fn mm_from_target(scene: Scene, spot: Spot) -> F64 {
  (camera, center) = (scene.camera, scene.target.center)
  spot.distance_to(camera.spot_of(center)) * camera.pixel_size_at(center) * 10.0
}

// A reflection, a sliver or the far end of a smear can lie beyond the truth, as seen from the
// nearest image. A mark on it would count as a correction that the player never made.
fn is_misjudged(scene: Scene, images: [Spot], sighting: Spot) -> Bool {
  truth = scene.camera.spot_of(scene.target.center)
  lean_of(correction_of(nearest(images, sighting), truth, sighting)) != :too_little
}

fn misjudged_sightings(scene: Scene, images: [Spot]) -> Int {
  find_sightings(scene).count(sighting => is_misjudged(scene, images, sighting))
}

// Each sighting stands for nine pixels, so 24 of them would fill a square 15 pixels wide.
pub proof fn marking_what_you_see_is_too_little(puzzle: Puzzle, sightings: [Spot]) {
  require identical(sightings, find_sightings(puzzle.scene)[..])

  claim if misjudged_sightings(puzzle.scene, puzzle.images) returns _ {
    sightings.count(mark => Shot.of(puzzle, Aim.from_nearest(puzzle, mark)).correction >= 85) < 24
  }

  count_same(
    sightings,
    mark => Shot.of(puzzle, Aim.from_nearest(puzzle, mark)).correction >= 85,
    mark => is_misjudged(puzzle.scene, puzzle.images, mark),
  )
}

fn is_seen_at(scene: Scene, spot: Spot) -> Bool {
  claim if result { 0.0 <= spot.x <= 800.0 and 0.0 <= spot.y <= 600.0 }
  claim if result { light_at(scene, spot).last().obstacle == :target }

  spot.is_in_picture() and light_at(scene, spot).reaches_target()
}

fn is_revealed_by_draining(scene: Scene) -> Bool {
  spec answer = scene.camera.spot_of(scene.target.center)
  claim if result { 0.0 <= answer.x <= 800.0 and 0.0 <= answer.y <= 600.0 }
  claim if result { light_at(scene, answer, fill: 0).last().obstacle == :target }
  claim if result { light_at(scene, answer, fill: 1).last().obstacle != :target }

  truth = scene.camera.spot_of(scene.target.center)
  truth.is_in_picture(margin: 40)
    and not is_seen_at(scene, truth)
    and light_at(scene, truth, fill: 0).reaches_target()
}

// A recognizable image shows the target's middle, and isn't squeezed to a thread.
fn is_recognizable(scene: Scene, image: Spot) -> Bool {
  around = [image.moved(-8, 0), image.moved(8, 0), image.moved(0, -8), image.moved(0, 8)]
  shows_middle(Observer.of(scene), image) and around.all(spot => is_seen_at(scene, spot))
}

// A fair image is well away from the truth. It's made by the round's own vessel, so that the score
// is put down to the right one.
fn is_fair(scene: Scene, image: Spot) -> Bool {
  legs = light_at(scene, image).legs
  body = scene.vessel.body()
  mm_from_target(scene, image) >= least_shift_mm
    and legs.any(leg => leg.medium is :liquid(_))
    and legs.all(leg => leg.medium == :air or body.contains(leg.ray.origin))
}
