import test_tabs { BrowserTab, TestColor, css, wait }

import ../diagram/projection { Projection }
import ../known { first_image, first_truth, low_tip, puzzle_for }
import ../light/camera { Spot, middle }
import ../light/space { Vec, vec }
import ../playing {
  drag_mark, drain, is_drawn_at, mark, open_game, open_round, point_at, prompt, readings, tap_at,
  upright_phone,
}

// The first round's light leaves the straw's tip, and crosses the glass at (-2.74, 4.00, 4.27).
const tip = vec(-2.1, 1.15, -1.1)
const bent_part = vec(-2.44, 2.66, 1.81)

// Its line through the air, carried on for 2 cm past the glass.
const unbent_part = vec(-2.97, 2.72, 2.75)

const gold = TestColor { r: 0xff, g: 0xcf, b: 0x5c, a: 255 }
const blue = TestColor { r: 0x7f, g: 0xe0, b: 0xff, a: 255 }
const red = TestColor { r: 0xf0, g: 0x22, b: 0x2e, a: 255 }
const white = TestColor { r: 255, g: 255, b: 255, a: 255 }

fn color_at(tab: BrowserTab, vantage: Vantage, place: Vec) -> TestColor {
  color_in(tab, Projection.of(puzzle_for(0).scene, vantage), place)
}

fn color_in(tab: BrowserTab, projection: Projection, place: Vec) -> TestColor {
  scale = tab.bounding_box(css("#diagram")).width / diagram_width
  point = projection.point(place) * scale
  tab.color_at(css("#diagram"), point.x, point.y)
}

test "the diagram keeps the secret until the mark is final, and then traces the light"
    with test_tabs {
  set_time_limit(2m)
  tab = open_game()
  mark(tab, first_image.moved(17, -15))
  expect color_at(tab, Vantage {}, tip) != red and color_at(tab, Vantage {}, bent_part) != gold
  expect tab.has_text(css(".story"), "1.33 times slower in water than in air")

  drain(tab)
  wait(2s)
  expect tab.texts(css(".story")) == [
    "The light bent 17° from water into air. Your eye follows it straight back, so the straw's tip "
      + "seemed 17 mm lower and further left. You allowed for 50% of that.",
  ]
  from_above = Vantage { tilt: 1, zoom: 1 }
  expect color_at(tab, from_above, tip) == red and color_at(tab, from_above, bent_part) == gold

  // The dashes carry on along the line that the light had in the air.
  dashes = List.filled_by(8, i => unbent_part + vec(-0.114, -0.637, -0.762) * (F64(i) / 15.0))
  expect dashes.any(place => color_at(tab, from_above, place) == blue)

  // The mark is 17 pixels left of the tip and 15 below it, which is here at the tip's distance.
  expect color_at(tab, from_above, vec(-2.764, 0.674, -0.599)) == white

  tab.click("Side")
  tab.click("Close-up")
  wait(2s)
  expect color_at(tab, Vantage {}, tip) == red and color_at(tab, Vantage {}, bent_part) == gold
}

fn is_green(color: TestColor) -> Bool { color.g > color.r + 30 and color.g > color.b + 30 }

test "the pointer's light goes straight through the empty glass, and bends once it's poured back"
    with test_tabs {
  set_time_limit(2m)
  tab = open_game()
  mark(tab, first_truth)
  expect not tab.is_visible("Pointer")
  drain(tab)
  tab.click("Side")
  tab.click("Close-up")
  wait(2s)
  point_at(tab, first_image)
  expect tab.is_visible("Pointer")
  expect is_green(color_at(tab, Vantage {}, unbent_part))
  expect color_at(tab, Vantage {}, bent_part) == gold

  tab.type("Pour it back", "100")
  point_at(tab, first_image)
  expect is_green(color_at(tab, Vantage {}, bent_part))
  expect not is_green(color_at(tab, Vantage {}, unbent_part))
}

test "once the vessel has drained, the arrow keys trace light, starting from the mark"
    with test_tabs {
  set_time_limit(2m)
  tab = open_game()
  mark(tab, first_image.moved(-20, 0))
  drain(tab)
  tab.click("Side")
  tab.click("Close-up")
  wait(2s)
  tab.press_in(css("#board"), "shift+right")
  expect tab.is_visible("Pointer")
  expect is_green(color_at(tab, Vantage {}, unbent_part))
  expect is_drawn_at(tab, ".crosshair", first_image.moved(-20, 0))
  expect is_drawn_at(tab, "#marks .probe", first_image)
}

test "a wild mark counts as double, and the mouse's light goes when it leaves the picture"
    with test_tabs {
  set_time_limit(2m)
  tab = open_game(seed: 77)
  mark(tab, low_tip)
  mark(tab, Spot { x: 400, y: 250 })
  drain(tab)
  expect prompt(tab)[1] == "Off by 46 mm, for 0 points." and readings(tab)[0] == "200%, too much"
  expect tab.has_text(css(".story"), "You allowed for at least twice that.")

  point_at(tab, middle)
  expect tab.has_text(css(".legend"), "Pointer")
  tab.hover("Next round")
  expect not tab.has_text(css(".legend"), "Pointer")
}

test "a finger's light stays once it has lifted, and the mark stays too" with test_tabs {
  set_time_limit(2m)
  tab = open_game(seed: 77, screen: upright_phone)
  tap_at(tab, low_tip)
  tab.tap("Lock in and drain")
  wait(4s)
  tap_at(tab, middle)
  wait(1s)
  expect tab.has_text(css(".legend"), "Pointer") and is_drawn_at(tab, "#marks .probe", middle)
  expect is_drawn_at(tab, ".crosshair", low_tip)
}

test "until the mark is final, the words say how this vessel shifts this thing" with test_tabs {
  set_time_limit(3m)
  (number, opening) = each(
    (0, "A round wall is a lens, which tends to push things out toward the sides."),
    (1, "Each flat face can show its own image, shifted toward that face."),
    (2, "A round glass is a lens, which can show what's behind it on the wrong side."),
    (3, "A bowl's curved wall magnifies, and its flat surface lifts things up."),
    (4, "The more a face slants away from you, the further it shifts what's inside."),
    (13, "Light that crosses two parallel walls keeps its direction, but steps aside."),
  )
  expect open_round(number, seed: 77).texts(css(".story"))[0].starts_with(opening)
}

// One of the three images of the second round's coin. `wet_part` is on its light's way through the
// water, `exit` is where that bends into the air, and `ghost` is where it seems to come from. They
// were worked out from the tank's measurements, without the tracer.
data Sighting { image: Spot, wet_part: Vec, exit: Vec, ghost: Vec }

const through_end = Sighting {
  image: Spot { x: 447, y: 445 },
  wet_part: vec(2.26, 2.54, 4.72),
  exit: vec(2.61, 3.63, 6.41),
  ghost: vec(2.9, -0.48, 2.45),
}

const through_top = Sighting {
  image: Spot { x: 417, y: 358 },
  wet_part: vec(1.52, 5.53, 5.15),
  exit: vec(1.47, 8.03, 6.88),
  ghost: vec(1.69, 2.34, 0.32),
}

const through_front = Sighting {
  image: Spot { x: 347, y: 446 },
  wet_part: vec(0.08, 3.05, 5.24),
  exit: vec(-0.76, 4.39, 7.18),
  ghost: vec(-1.16, -0.51, 2.47),
}

test "of three images, the ring, the diagram and the words all explain the one that was aimed from"
    with test_tabs {
  set_time_limit(3m)
  sightings = [through_end, through_top, through_front]
  puzzle = puzzle_for(1)
  expect puzzle.images == sightings.map(sighting => sighting.image)

  // The coin is at (415.4, 413.9). The last mark is nearest to an image that it didn't start from,
  // which would be seen best from the other view.
  (judged, spot, percent, tilt, bend, shift) = each(
    (through_top, Spot { x: 417, y: 372 }, 25, 0.0, "15°", "23 mm higher"),
    (through_front, Spot { x: 364, y: 438 }, 25, 1.0, "25°", "31 mm lower and further left"),
    (through_top, Spot { x: 364, y: 438 }, 146, 0.0, "15°", "23 mm higher"),
  )
  tab = open_round(1)
  if percent == 25 { mark(tab, spot) } else { drag_mark(tab, judged.image, spot) }
  tab.click("Lock in and drain")
  expect is_drawn_at(tab, ".ring.seemed", judged.image) and tab.count(css(".ring.truth")) == 0
  wait(6s)
  expect is_drawn_at(tab, ".ring.seemed", judged.image)
  expect is_drawn_at(tab, ".ring.truth", Spot { x: 415, y: 414 })
  expect tab.texts(css(".story")) == [
    "The light bent {bend} from water into air. Your eye follows it straight back, so the coin "
      + "seemed {shift}. You allowed for {percent}% of that.",
  ]

  ghosts = sightings.map(sighting => sighting.ghost)
  projection = Projection.of(puzzle.scene, Vantage { tilt, zoom: 1 }, also: ghosts)
  for sighting in sightings {
    // The other images' light is gold too, but faint.
    light = color_in(tab, projection, sighting.wet_part)
    expect light.r > light.b and (light == gold) == (sighting == judged)
    dashes = List.filled_by(8, i => sighting.exit.mix(sighting.ghost, 0.7 + F64(i) / 80.0))
    expect dashes.any(place => color_in(tab, projection, place) == blue) == (sighting == judged)
  }
}
