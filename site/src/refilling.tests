// Trying a drill's scene in another liquid.
import test_tabs { BrowserTab, css, wait }

import ./light/camera { Spot, middle }
import ./playing {
  CountedSeeds, drain, go_back, is_drawn_at, mark, next_scene, open_game, practice, progress,
  prompt, refill,
}
import ./ui/seeds { Seeds }

with test_tabs, Seeds = CountedSeeds {}

const menu = "Refill with"

fn offered(tab: BrowserTab) -> Text { tab.texts(css("#refill option:enabled")).join(", ") }

test "a scene that's refilled before it's marked is judged in that liquid, and the next isn't" {
  set_time_limit(10m)
  tab = open_game(seed: 77)
  practice(tab)
  expect tab.value(menu) == "honey"
  refill(tab, "mint cordial")
  expect prompt(tab)[1] == "One coin lies in a tank of mint cordial." and tab.value(menu) == "mint"
  expect progress(tab) == ["Practice 1 of 6"] and tab.count(css("#marks > *")) == 0
  expect tab.has_text(css(".story"), "1.38 times slower in mint cordial")

  mark(tab, Spot { x: 285, y: 375 })
  expect is_drawn_at(tab, ".aiming-from", Spot { x: 273, y: 392 })
  tab.click("Lock in and drain")
  expect not tab.is_visible(menu)
  wait(4s)
  expect prompt(tab)[1] == "Off by 5 mm." and not tab.is_visible(menu)
  expect is_drawn_at(tab, ".ring.truth", Spot { x: 291, y: 366 })
  expect tab.has_text(css(".story"), "from mint cordial into air")
  expect tab.has_text(css(".story"), "You allowed for 65% of that.")

  next_scene(tab)
  expect prompt(tab)[1] == "One coin lies in a tank of honey." and tab.value(menu) == "honey"
  expect offered(tab) == "blue syrup, rose syrup, honey"
}

test "the menu lists all nine liquids, and grays out those that would make this scene unfair" {
  set_time_limit(10m)
  tab = open_game(seed: 77)
  practice(tab)
  expect tab.texts(css("#refill option")).join(", ")
    == "water, mint cordial, blue syrup, rose syrup, honey, water over mint cordial, "
      + "water over blue syrup, water over rose syrup, water over honey"
  expect offered(tab) == "mint cordial, blue syrup, rose syrup, honey, water over mint cordial"
  expect tab.is_visible("A grayed liquid would make this scene unfair.")

  // The first liquid that the keys can reach is the first that's fit.
  tab.press_in(menu, "home")
  expect prompt(tab)[1] == "One coin lies in a tank of mint cordial."
  expect offered(tab) == "mint cordial, blue syrup, rose syrup, honey, water over mint cordial"

  // A new drill's menu owes nothing to the old one's.
  practice(tab, shape: :tumbler, thing: "cherry", liquid: "water")
  expect tab.value(menu) == "water" and offered(tab).starts_with("water, ")
}

test "a scene can be refilled by keyboard alone, and the flight is left as it was" {
  set_time_limit(10m)
  tab = open_game(seed: 77)
  mark(tab, middle)
  before = tab.screen()
  expect not tab.is_visible(menu)
  practice(tab)
  for key in ["tab", "up", "up", "down"] { tab.press(key) }
  expect prompt(tab)[1] == "One coin lies in a tank of rose syrup." and tab.is_focused(menu)
  expect tab.count(css("#marks > *")) == 0

  tab.press_in("Back to my flight", "enter")
  wait(50ms)
  expect tab.screen() == before and is_drawn_at(tab, ".crosshair", middle)
  expect prompt(tab)[1] == "Its one red tip is in a tumbler of water."
  expect tab.stored(:local, "scorebook") == `{"seed":77,"shots":[]}`
}

test "on a phone, a refill leaves the picture where it is, and hands the keys back to it" {
  set_time_limit(10m)
  tab = open_game(seed: 77)
  tab.resize(340, 700)
  practice(tab)
  tab.tap(css("#marks"))
  board = tab.bounding_box(css("#board"))
  box = tab.bounding_box(menu)
  expect box.y >= board.y + board.height and box.y + box.height <= 700.0 and box.height >= 44.0

  tab.tap(menu)
  refill(tab, "water over mint cordial")
  expect prompt(tab)[1] == "One coin lies in a tank of water over mint cordial."
  expect tab.bounding_box(css("#board")) == board and tab.is_focused(css("#board"))
  expect is_drawn_at(tab, ".crosshair", middle) and not tab.overflows_horizontally(css("html"))
}
