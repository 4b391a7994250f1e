import test_tabs { BrowserTab, css, wait }

import ../known { puzzle_for }
import ../light/camera { Spot }
import ../light/optics { light_at }
import ../light/world { World }
import ../paint/colors { Color, screen_level }
import ../paint/materials { color_of }
import ../paint/sunlight { Sunlight }
import ../playing { drain, mark, open_round }
import ../rules/puzzle { Puzzle }

fn levels_of(light: Color) -> List<Int> {
  [light.x, light.y, light.z].map(amount => Int(screen_level(amount)))
}

// Compares the canvas with the light that the diagram would trace, at the images, at the answer and
// at spots across the vessel in all four quarters. The sharp picture is 1200 pixels wide.
pub fn check_sharp_picture(tab: BrowserTab, puzzle: Puzzle, fill: F64) {
  expect tab.attribute(css("#picture"), "width") == "1200"
  scene = puzzle.scene
  sunlight = Sunlight.on(World.of(scene, fill), Quality.fine.sun_cells)
  scale = tab.bounding_box(css("#picture")).width / 1200.0
  grid =
    List.filled_by(30, i => Spot { x: 250.0 + F64(i % 6) * 60.0, y: 200.0 + F64(i / 6) * 60.0 })
  for spot in grid + puzzle.images + [puzzle.truth()] {
    (left, top) = ((spot.x * 1.5).floor(), (spot.y * 1.5).floor())
    within = [(0.5, 0.5), (0.125, 0.375), (0.625, 0.125), (0.875, 0.625), (0.375, 0.875)]
    colors = within.map(((x, y)) => {
      path = light_at(scene, Spot { x: (left + x) / 1.5, y: (top + y) / 1.5 }, fill: fill)
      color_of(path, scene.target, sunlight)
    })

    blend = (colors[1] + colors[2] + colors[3] + colors[4]) / 4.0
    shown = tab.color_at(css("#picture"), (left + 0.5) * scale, (top + 0.5) * scale)
    expect [levels_of(colors[0]), levels_of(blend)].has([shown.r, shown.g, shown.b])
  }
}

test "the canvas shows the diagram's light through two layers, at each level and in the next round"
    with test_tabs {
  set_time_limit(3m)
  tab = open_round(6)
  puzzle = puzzle_for(6)
  expect puzzle.scene.vessel.layers.size == 2
  check_sharp_picture(tab, puzzle, 1)

  // A mark is read from the layer over the canvas, so the two have to line up.
  expect tab.bounding_box(css("#marks")) == tab.bounding_box(css("#picture"))
  mark(tab, puzzle.truth())
  drain(tab)
  check_sharp_picture(tab, puzzle, 0)
  tab.type("Pour it back", "60")
  wait(200ms)
  check_sharp_picture(tab, puzzle, 0.6)
  tab.click("Next round")
  wait(200ms)
  check_sharp_picture(tab, puzzle_for(7), 1)
}
