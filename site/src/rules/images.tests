import ../known { puzzle_for }
import ../light/optics { light_at }
import ../light/samples

fn listed(spots: [Spot]) -> Text {
  spots.map(spot => "({spot.x.to_fixed(0)}, {spot.y.to_fixed(0)})").join(" ")
}

fn images_found(scene: Scene) -> Text {
  listed(find_images(scene).filter(image => not image.is_reflection).map(image => image.spot))
}

fn images_dealt(number: Size, seed: Int) -> Text { listed(puzzle_for(number, seed: seed).images) }

test "an image that a rim or a corner cuts in two or three is still one, and keeps its full size" {
  set_time_limit(2m)
  expect images_dealt(1, seed: 52) == "(393, 412) (355, 295) (303, 407)"
  expect images_dealt(3, seed: 114) == "(358, 371) (386, 261)"
  expect images_found(samples.marble_in_three_pieces()) == "(378, 318) (437, 411) (335, 386)"
}

// These were read from the program, so they show only that nothing has changed.
test "the first flight of seed 77 keeps its scenes and its images" {
  set_time_limit(2m)
  expect List.filled_by(8, number => images_dealt(number, seed: 77)) == [
    "(342, 418) (353, 310)",
    "(402, 406) (367, 326) (298, 404)",
    "(452, 322)",
    "(305, 348)",
    "(420, 276) (475, 366) (322, 373)",
    "(403, 406) (365, 302) (277, 399)",
    "(301, 400) (326, 289) (286, 453)",
    "(288, 386)",
  ]
}

test "a scene isn't dealt if one of two tips that touch is too near the truth" {
  set_time_limit(2m)
  puzzle = puzzle_for(7, seed: 18)
  expect not light_at(puzzle.scene, Spot { x: 427, y: 380 }).reaches_target()
}

test "a sliver that touches an image isn't another, and nor is the far end of a stretched one" {
  set_time_limit(2m)
  expect images_dealt(7, seed: 2) == "(515, 366) (476, 284)"
  expect images_dealt(3, seed: 11) == "(460, 396) (424, 251)"
}

test "a tip is ringed at its own middle, even if a sliver that touches it is better aimed" {
  set_time_limit(2m)
  expect images_dealt(7, seed: 6) == "(368, 405) (410, 324) (485, 392)"
}

test "tips that touch at a corner are two images, though their light passes through the same things" {
  expect images_found(samples.tips_at_a_corner()) == "(495, 476) (516, 476)"
}

type Pixel = (Int, Int)

fn light_of(scene: Scene, pixel: Pixel) -> LightPath {
  light_at(scene, Spot { x: F64(pixel.0), y: F64(pixel.1) })
}

// The pixels around this one that show the target through the same things, in the same order.
fn view_around(scene: Scene, first: Pixel) -> Set<Pixel> {
  way = light_of(scene, first).legs.map(leg => leg.medium)
  var view = Set<Pixel>()
  var waiting: List<Pixel> = [first]
  while waiting.pop() is some((x, y)) {
    if view.has((x, y)) { continue }
    light = light_of(scene, (x, y))
    if not light.reaches_target() or light.legs.map(leg => leg.medium) != way { continue }
    view.add((x, y))
    waiting.extend([(x - 1, y), (x + 1, y), (x, y - 1), (x, y + 1)])
  }

  view
}

// This goes a pixel at a time, and knows nothing of patches or of joining them. A sliver has about
// 216 pixels at most, so a view of 260 is clearly more. Layers are what most often make views
// touch.
test "in any dealt round, every view that plainly shows the target's middle has a ring of its own" {
  set_time_limit(2m)
  seed = each(0..24)
  puzzle = puzzle_for(each(seed % 6, 6, 7), seed: seed)
  (scene, center) = (puzzle.scene, puzzle.scene.target.center)
  rings = puzzle.images.map(image => (image.x.to_int_clamped(), image.y.to_int_clamped()))
  var looked_at = Set<Pixel>()
  for spot in find_sightings(scene) {
    pixel = (spot.x.to_int_clamped(), spot.y.to_int_clamped())
    light = light_at(scene, spot)
    shows_middle = (light.last().ray.nearest_to(center) - center).length() < 0.1
    if looked_at.has(pixel) or not shows_middle or is_mirrored(light) { continue }
    view = view_around(scene, pixel)
    for part in view { looked_at.add(part) }
    if view.size < 260 { continue }
    expect rings.count(ring => view.has(ring)) <= 1
    expect rings.any(ring => view.has(ring)) or puzzle.image_nearest(spot).distance_to(spot) < 12.0
  }
}
