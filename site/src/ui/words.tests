import ../light/camera { middle }
import ../light/samples { coin_in_tank }
import ../light/space { vec }
import ../light/vessel { Layer }

const on_image = Aim { image: middle, mark: middle }

test "the explanation gives the bend, the shift and the correction" {
  puzzle = Puzzle.of(coin_in_tank()) else panic("the coin is in view")
  expect explanation(puzzle, on_image, Shot.of(puzzle, on_image))
    == "The light bent 13° from water into air. Your eye follows it straight back, so the coin "
      + "seemed 21 mm higher. You allowed for none of that."
}

// The light is at 28.3° in 3 cm of honey, at 32.1° in 5 cm of water, and at 45° in the air.
test "with two layers, the words give each liquid's own index, and the bends in the light's order" {
  var scene = coin_in_tank()
  scene.vessel.layers.insert(0, Layer { liquid: :honey, top: 3.53 })
  scene.target.center = vec(0, 0.53, -1.756)
  expect lesson(scene)
    .ends_with("1.33 times slower in water and 1.49 times slower in honey than in air.")

  puzzle = Puzzle.of(scene) else panic("the coin is in view")
  expect explanation(puzzle, on_image, Shot.of(puzzle, on_image))
    == "The light bent 4° from honey into water, then 13° from water into air. Your eye follows it "
      + "straight back, so the coin seemed 23 mm higher. You allowed for none of that."
}

test "the words don't leave out a bend at the rim, which has air on both sides" {
  puzzle = Puzzle.of(samples.coin_under_rim()) else panic("the coin is in view")
  aim = Aim.from_nearest(puzzle, Spot { x: 385, y: 276 })
  expect explanation(puzzle, aim, Shot.of(puzzle, aim))
    == "The light bent 2° from honey into water, then 5° from water into air, then 29° through the "
      + "glass. Your eye follows it straight back, so the coin seemed 54 mm higher. You allowed "
      + "for none of that."
}

test "layers are named from the top down" {
  layers: List<Layer> = [Layer { liquid: :honey, top: 3 }, Layer { liquid: :water, top: 6 }]
  expect describe(Vessel { ..coin_in_tank().vessel, layers }) == "a tank of water over honey"
}

expect direction(middle, middle.moved(50, 5)) == "further right"
expect direction(middle, middle.moved(-5, 50)) == "lower"
expect direction(middle, middle.moved(-50, -40)) == "higher and further left"

expect headline(Shot { shape: :tank, miss_mm: 13, correction: 100 })
  == "About the right amount, but wide"

expect drill_summary(none, none)
  == "In practice: no marks without a hint. In flights: not yet tried."
