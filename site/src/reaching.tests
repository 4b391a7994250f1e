// What's in view on each size of screen, and what scrolling and the keys do there.
import test_tabs { BrowserTab, css, wait }

import ./light/camera { Spot }
import ./playing { CountedSeeds, Screen, is_drawn_at, open_game, practice, prompt, refill_with }
import ./ui/seeds { Seeds }

with test_tabs, Seeds = CountedSeeds {}

const main_button = ".stage header button"

// Layout is in fractions of a pixel and scrolling isn't, so half a pixel may be lost.
fn is_in_view(tab: BrowserTab, screen: Screen, selector: Str) -> Bool {
  box = tab.bounding_box(css(selector))
  box.x >= 0.0
    and box.y >= -0.5
    and box.x + box.width <= F64(screen.width)
    and box.y + box.height <= F64(screen.height) + 0.5
}

// Which of the question or verdict, the picture and the main button can't be seen in full.
fn out_of_view(tab: BrowserTab, screen: Screen) -> Text {
  ["#prompt", "#picture", main_button].filter(part => not is_in_view(tab, screen, part)).join(", ")
}

fn tap_at(tab: BrowserTab, spot: Spot) {
  tab.finger_down(css("#marks"), spot.x, spot.y)
  tab.finger_up()
}

// Drags a finger up or down the screen, wherever the page has been scrolled to.
fn swipe(tab: BrowserTab, x: F64, from: F64, to: F64) {
  top = tab.bounding_box(css("html")).y
  tab.finger_down(css("html"), x, from - top)
  tab.finger_move(css("html"), x, to - top)
  tab.finger_up()
}

test "a drill can be played on a phone that's held sideways" {
  set_time_limit(10m)
  (width, height) = each((844, 390), (667, 320))
  screen = Screen { width, height, is_touch: true }
  tab = open_game(seed: 77, screen: screen)
  practice(tab)
  expect out_of_view(tab, screen) == ""
  spot = Spot { x: 285, y: 375 }
  tap_at(tab, spot)

  picture = tab.bounding_box(css("#picture"))
  (beside, low) = (picture.x + picture.width + 60.0, F64(height) - 20.0)
  for _ in 0..4 { swipe(tab, beside, low, 20) }
  expect is_in_view(tab, screen, "#gauge-prism")
  for _ in 0..4 { swipe(tab, beside, 20, low) }
  expect out_of_view(tab, screen) == "" and is_drawn_at(tab, ".crosshair", spot)

  refill_with(tab, "mint cordial")
  tab.tap("Lock in and drain")
  wait(4s)
  expect prompt(tab)[1] == "Off by 5 mm." and tab.has_text(css(".story"), "allowed for 65% of")
  expect out_of_view(tab, screen) == ""
}

test "an upright phone has the question, the picture and the button one above another" {
  set_time_limit(2m)
  screen = Screen { width: 390, height: 800, is_touch: true }
  tab = open_game(seed: 77, screen: screen)
  boxes = ["#prompt", "#picture", main_button].map(part => tab.bounding_box(css(part)))
  expect boxes.all(box => box.x == 14.0 and box.width == 362.0) and out_of_view(tab, screen) == ""
  for i in 1..3 { expect boxes[i].y > boxes[i - 1].y + boxes[i - 1].height }
}
