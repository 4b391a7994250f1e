import test_tabs { BrowserTab, TestColor, css, wait }

import ../diagram/projection { Projection }
import ../light/space { Vec, vec }
import ../playing { drain, first_image, first_truth, mark, open_game, puzzle_for }

// The first round's light leaves the straw's tip, and crosses the glass at (-2.74, 4.00, 4.27).
const tip = vec(-2.1, 1.15, -1.1)
const bent_part = vec(-2.44, 2.66, 1.81)

// Its line through the air, carried on for 2 cm past the glass.
const unbent_part = vec(-2.97, 2.72, 2.75)

const gold = TestColor { r: 0xff, g: 0xcf, b: 0x5c, a: 255 }
const blue = TestColor { r: 0x7f, g: 0xe0, b: 0xff, a: 255 }
const red = TestColor { r: 0xf0, g: 0x22, b: 0x2e, a: 255 }
const white = TestColor { r: 255, g: 255, b: 255, a: 255 }

fn color_at(tab: BrowserTab, vantage: Vantage, place: Vec) -> TestColor {
  scale = tab.bounding_box(css("#diagram")).width / diagram_width
  point = Projection.of(puzzle_for(0).scene, vantage).point(place) * scale
  tab.color_at(css("#diagram"), point.x, point.y)
}

test "the diagram keeps the secret until the mark is final, and then traces the light"
    with test_tabs {
  set_time_limit(2m)
  tab = open_game()
  mark(tab, first_image.moved(17, -15))
  expect color_at(tab, Vantage {}, tip) != red and color_at(tab, Vantage {}, bent_part) != gold
  expect tab.has_text(css(".story"), "1.33 times slower in water than in air")

  drain(tab)
  wait(2s)
  expect tab.texts(css(".story")) == [
    "The light bent 17° from water into air. Your eye follows it straight back, so the straw's tip "
      + "seemed 17 mm lower and further left. You allowed for 50% of that.",
  ]
  from_above = Vantage { tilt: 1, zoom: 1 }
  expect color_at(tab, from_above, tip) == red and color_at(tab, from_above, bent_part) == gold

  // The dashes carry on along the line that the light had in the air.
  dashes = List.filled_by(8, i => unbent_part + vec(-0.114, -0.637, -0.762) * (F64(i) / 15.0))
  expect dashes.any(place => color_at(tab, from_above, place) == blue)

  // The mark is 17 pixels left of the tip and 15 below it, which is here at the tip's distance.
  expect color_at(tab, from_above, vec(-2.764, 0.674, -0.599)) == white

  tab.click("Side")
  tab.click("Close-up")
  wait(2s)
  expect color_at(tab, Vantage {}, tip) == red and color_at(tab, Vantage {}, bent_part) == gold
}

fn is_green(color: TestColor) -> Bool { color.g > color.r + 30 and color.g > color.b + 30 }

test "the pointer's light goes straight through the empty glass, and bends once it's refilled"
    with test_tabs {
  set_time_limit(2m)
  tab = open_game()
  mark(tab, first_truth)
  expect not tab.is_visible("Pointer")
  drain(tab)
  tab.click("Side")
  tab.click("Close-up")
  wait(2s)
  tab.point_at(css("#marks"), first_image.x, first_image.y)
  expect tab.is_visible("Pointer")
  expect is_green(color_at(tab, Vantage {}, unbent_part))
  expect color_at(tab, Vantage {}, bent_part) == gold

  tab.type("Pour it back", "100")
  tab.point_at(css("#marks"), first_image.x, first_image.y)
  expect is_green(color_at(tab, Vantage {}, bent_part))
  expect not is_green(color_at(tab, Vantage {}, unbent_part))
}
