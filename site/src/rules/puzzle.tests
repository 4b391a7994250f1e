import ../light/camera { Camera, middle }
import ../light/samples { coin_in_tank }
import ../light/space { vec }
import ../light/target { Target }
import ../light/vessel { Vessel }

test "the coin seems to be in the middle of the picture, and is really 2.1 cm lower" {
  puzzle = Puzzle.of(coin_in_tank()) else panic("the coin is in plain view")
  expect puzzle.images[0] == middle

  // The coin is 2.106 cm under the line of sight, and 39.21 cm along it.
  expect puzzle.truth().distance_to(Spot { x: 400, y: 348.34 }) < 0.01
  expect puzzle.mm_from_truth(middle).is_near(21.06, 0.01)
}

test "the coin also shows through the tank's front, and its reflection in the back doesn't count" {
  (front, reflection) = (Spot { x: 400, y: 447 }, Spot { x: 400, y: 104 })
  expect find_images(coin_in_tank()).map(image => image.spot) == [middle, front, reflection]
  expect Puzzle.of(coin_in_tank()) is some(puzzle) and puzzle.images == [middle, front]
}

test "an image that runs into a reflection still counts" {
  largest = find_images(samples.marble_by_its_reflection())[0]
  expect not largest.is_reflection and largest.spot.distance_to(Spot { x: 295, y: 400 }) < 40.0
  expect largest.shows_reflection
}

test "a cherry that a full prism hides altogether isn't used" {
  scene = Scene {
    camera: Camera.facing(vec(0, 4, 0), 40, 0),
    vessel: Vessel { ..coin_in_tank().vessel, shape: :prism, radius: 4 },
    target: Target { thing: :cherry, center: vec(0, 1.01, -11) },
  }

  expect is_revealed_by_draining(scene)
  expect find_images(scene).is_empty()
  expect Puzzle.of(scene) is none
}

test "a target outside the picture isn't used" {
  expect Puzzle.of(Scene {
    ..coin_in_tank(),
    target: Target { thing: :coin, center: vec(40, 0.13, 0) },
  }) is none
}

test "a target that is seen where it is makes no puzzle" {
  scene = Scene { ..coin_in_tank(), camera: Camera.facing(vec(0, 0.53, -2.022), 35, 90) }
  expect find_images(scene).map(image => image.spot) == [middle]
  expect Puzzle.of(scene) is none
}

test "a cherry at a tumbler's focus is smeared across it, and isn't used" {
  scene = Scene {
    camera: Camera.facing(vec(0, 5, 0), 30, 15),
    vessel: Vessel { ..coin_in_tank().vessel, shape: :tumbler, radius: 5.5 },
    target: Target { thing: :cherry, center: vec(0, 1.01, -9.5) },
  }

  images = find_images(scene)
  expect images.size >= 1 and images[0].extent() > 250
  expect Puzzle.of(scene) is none
}

test "a coin that shows as just a speck isn't used" {
  scene = Scene { ..coin_in_tank(), camera: Camera.facing(vec(0, 8.53, 3), 170, 45) }
  expect is_seen_at(scene, middle)
  expect find_images(scene).is_empty() and Puzzle.of(scene) is none
}

test "light that passes through no liquid makes no fair image, however far it is from the truth" {
  (scene, beside_tank) = (coin_in_tank(), Spot { x: 10, y: 10 })
  expect light_at(scene, beside_tank).legs.size == 1 and mm_from_target(scene, beside_tank) > 14.0
  expect is_fair(scene, middle) and not is_fair(scene, beside_tank)
}

test "a coin that is seen through a second glass isn't used, since the score is for one vessel" {
  pane = Vessel { shape: :tank, foot: vec(0, 0, 14), radius: 2, height: 30 }
  scene = Scene { ..coin_in_tank(), others: [pane] }
  expect is_revealed_by_draining(scene) and is_recognizable(scene, find_images(scene)[0].spot)
  expect Puzzle.of(scene) is none
}
