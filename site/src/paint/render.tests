import ../known { puzzle_for }
import ../light/camera { middle }
import ../light/optics { light_at }
import ../light/samples { coin_in_tank }
import ../light/space { vec }
import ../light/target { Thing }

// Reads a draft's pixel at a spot in the picture's lower right quarter.
fn is_copper(pixels: [u8], spot: Spot) -> Bool {
  column = ((spot.x - middle.x) * 0.6).to_int_clamped()
  row = ((spot.y - middle.y) * 0.6).to_int_clamped()
  at = (row * 240 + column) * 4
  Int(pixels[at]) * 10 > Int(pixels[at + 2]) * 13
}

test "the coin is painted at its image in water, and at its true place once drained" {
  (image, truth) = (middle.moved(13, 1), middle.moved(13, 48))
  full = paint(coin_in_tank(), 1, :draft, :bottom_right)
  empty = paint(coin_in_tank(), 0, :draft, :bottom_right)
  expect full.size == 240 * 180 * 4
  expect is_copper(full, image) and not is_copper(full, truth)
  expect is_copper(empty, truth) and not is_copper(empty, image)
}

test "at any level, each pixel has the color of the light that the diagram would show for it" {
  (scene, fill) = (coin_in_tank(), each(1.0, 0.6, 0.0))
  pixels = paint(scene, fill, :draft, :bottom_left)
  sunlight = Sunlight.on(World.of(scene, fill), 100)
  for i in 0..240 * 180 by 7 {
    spot = Spot { x: (F64(i % 240) + 0.5) / 0.6, y: 300.0 + (F64(i / 240) + 0.5) / 0.6 }
    expect pixels[i * 4..i * 4 + 4]
      == to_bytes([color_of(light_at(scene, spot, fill: fill), scene.target, sunlight)])
  }
}

// Whether a pixel has the hue that a player would know the thing by.
fn looks_like(thing: Thing, pixel: [u8]) -> Bool {
  (red, green, blue) = (Int(pixel[0]), Int(pixel[1]), Int(pixel[2]))
  match thing {
    :straw | :cherry => red > green + 40 and red > blue + 40
    :coin => red > green + 20 and green > blue + 10
    :marble => blue > green + 30 and blue > red + 20
  }
}

// A highlight or a marble's stripe may cover the very spot, so this looks just around it too.
fn is_painted_near(scene: Scene, fill: F64, spot: Spot) -> Bool {
  sunlight = Sunlight.on(World.of(scene, fill), 20)
  List.filled_by(9, i => spot.moved(F64(i % 3 - 1) * 4.0, F64(i / 3 - 1) * 4.0)).any(near => {
    path = light_at(scene, near, fill: fill)
    path.reaches_target()
      and looks_like(scene.target.thing, to_bytes([color_of(path, scene.target, sunlight)]))
  })
}

test "a dealt target keeps its own color at each image, and at the answer once it's drained" {
  set_time_limit(2m)
  puzzle = puzzle_for(each(0..64), seed: 77)
  for image in puzzle.images { expect is_painted_near(puzzle.scene, 1, image) }
  expect is_painted_near(puzzle.scene, 0, puzzle.truth())
}

test "the open table is in full sun, and a tank shades the side away from the sun" {
  sunlight = Sunlight.on(World.of(coin_in_tank(), 1), each(100, 400))
  expect sunlight.at(vec(-15, 0, 0)).y.is_near(1, 1e-6)
  expect sunlight.at(vec(90, 0, 0)).y == 1.0

  // The tank ends at x = 13.05, and its shadow at about 20.
  expect sunlight.at(vec(18, 0, 0)).y < 0.3
}
