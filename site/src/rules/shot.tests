import ../known { puzzle_for }
import ../light/optics { light_at, trace }
import ../light/samples { coin_in_tank }
import ../light/world { World }

fn from_nearest(puzzle: Puzzle, mark: Spot) -> Shot {
  Shot.of(puzzle, Aim.from_nearest(puzzle, mark))
}

// The coin shows at heights of 300 and 447 in the picture, and is really at 348.34. A pixel there
// is 0.4357 mm.
fn shot_at(x: F64, y: F64) -> Shot {
  from_nearest(Puzzle.of(coin_in_tank()) else panic("the coin is in view"), Spot { x, y })
}

test "a mark is judged by how far it went from the image toward the truth" {
  expect shot_at(400, 300) == Shot { shape: :tank, miss_mm: 21, correction: 0 }
  expect shot_at(400, 324) == Shot { shape: :tank, miss_mm: 11, correction: 50 }
  expect shot_at(400, 348.3) == Shot { shape: :tank, miss_mm: 0, correction: 100 }
  expect shot_at(400, 368) == Shot { shape: :tank, miss_mm: 9, correction: 141 }
}

test "a sideways miss costs points, but is neither too little nor too much" {
  expect shot_at(430, 348.3) == Shot { shape: :tank, miss_mm: 13, correction: 100 }
}

test "a mark near the second image is judged from that one" {
  expect shot_at(400, 422).correction == 25
}

test "a wild mark counts as 0% or 200%" {
  expect shot_at(400, 0).correction == 0
  expect correction_of(Spot { x: 0, y: 0 }, Spot { x: 30, y: 40 }, Spot { x: 300, y: 400 }) == 200
}

test "in any dealt round the truth is perfect, and a mark on an image allows for nothing" {
  set_time_limit(2m)
  puzzle = puzzle_for(each(0..32), seed: 77)
  expect from_nearest(puzzle, puzzle.truth())
    == Shot { shape: puzzle.scene.vessel.shape, miss_mm: 0, correction: 100 }
  for image in puzzle.images {
    shot = from_nearest(puzzle, image)
    expect shot.correction == 0 and shot.points() <= 30
  }
}

test "a player who marks the target where it looks is told of correcting too little" {
  (scene, mark) = each(
    (samples.marble_by_its_reflection(), Spot { x: 295, y: 400 }),
    (samples.thin_straw_in_prism(), Spot { x: 479, y: 405 }),
    (samples.stretched_cherry(), Spot { x: 380, y: 372 }),
    (samples.mirrored_marble(), Spot { x: 463, y: 377 }),
  )
  expect light_at(scene, mark).reaches_target()
  lean = Puzzle.of(scene).map(puzzle => lean_of(from_nearest(puzzle, mark).correction))
  expect lean is none | some(:too_little)
}

// This looks at every seventh pixel for itself, and doesn't rely on the search for images.
test "in any dealt round, marking what shows of the target is too little, on all but a speck of it" {
  set_time_limit(2m)
  puzzle = puzzle_for(each(0..64), seed: 77)
  world = World.of(puzzle.scene, 1)
  var misjudged_pixels = 0
  for pixel in 0..800 * 600 by 7 {
    mark = Spot { x: F64(pixel % 800), y: F64(pixel / 800) }
    if not trace(world, puzzle.scene.camera.line_of_sight(mark)).reaches_target() { continue }
    if lean_of(from_nearest(puzzle, mark).correction) != :too_little { misjudged_pixels += 7 }
  }

  expect misjudged_pixels < 17 * 17
}

// The claim on Puzzle only has the answer somewhere on the drained target, which may be 11 mm out.
test "in any dealt round, the drained target's middle shows within 2 mm of the scored point" {
  set_time_limit(2m)
  puzzle = puzzle_for(each(0..64), seed: 77)
  center = puzzle.scene.target.center
  nearby = List.filled_by(121, i => puzzle.truth().moved(F64(i % 11 - 5), F64(i / 11 - 5)))
  expect nearby.any(spot => {
    light = light_at(puzzle.scene, spot, fill: 0).last().ray
    puzzle.mm_from_truth(spot) < 2.0 and (light.nearest_to(center) - center).length() < 0.05
  })
}

test "a mark that is midway between two images is judged from the larger" {
  expect shot_at(400, 373.5).correction == 152
  expect shot_at(400, 373.6).correction == 74
}

test "each millimeter costs five points, down to none" {
  misses: List<u16> = [0, 1, 19, 20, 300]
  expect misses.map(miss_mm => Shot { shape: :bowl, miss_mm, correction: 0 }.points())
    == [100, 95, 5, 0, 0]
}

expect [84, 85, 115, 116].map(lean_of) == [:too_little, :about_right, :about_right, :too_much]
