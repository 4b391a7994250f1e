// A round from start to finish. Each other subject of the page tests has a file of its own.
import test_tabs { BrowserTab, css, wait }

import ./known { first_image, first_truth, low_tip }
import ./light/camera { Spot }
import ./playing { drain, is_drawn_at, mark, open_game, prompt }

with test_tabs

fn is_red_at(tab: BrowserTab, spot: Spot) -> Bool {
  scale = tab.bounding_box(css("#picture")).width / 800.0
  color = tab.color_at(css("#picture"), spot.x * scale, spot.y * scale)
  color.r > color.g + 60 and color.r > color.b + 60
}

test "the example in README.md runs as shown, by a click or by the keys" {
  set_time_limit(2m)
  tab = open_game(seed: 77)
  expect prompt(tab)[0] == "Where does the straw really end?"
  if each(false, true) {
    for (key, times) in [("shift+left", 3), ("shift+down", 6), ("right", 2), ("up", 2)] {
      for _ in 0..times { tab.press(key) }
    }
  } else {
    mark(tab, low_tip)
  }

  expect is_drawn_at(tab, ".crosshair", low_tip)
  drain(tab)
  expect prompt(tab) == ["You corrected too little", "Off by 16 mm, for 20 points."]
  expect tab.texts(css(".story")) == [
    "The light bent 14° from water into air. Your eye follows it straight back, so the straw's tip "
      + "seemed 16 mm lower. You allowed for none of that.",
  ]
}

test "the straw's tip is painted at its image, drains to the truth, and returns when poured back" {
  set_time_limit(2m)
  tab = open_game()
  expect prompt(tab)
    == ["Where does the straw really end?", "Its one red tip is in a tumbler of water."]
  expect is_red_at(tab, first_image) and not is_red_at(tab, first_truth)

  mark(tab, first_image)
  expect tab.count(css(".ring")) == 0
  drain(tab)
  expect prompt(tab) == ["You corrected too little", "Off by 17 mm, for 15 points."]
  expect is_red_at(tab, first_truth) and not is_red_at(tab, first_image)
  expect is_drawn_at(tab, ".ring.seemed", first_image)
    and is_drawn_at(tab, ".ring.truth", first_truth)

  tab.type("Pour it back", "100")
  wait(200ms)
  expect is_red_at(tab, first_image) and is_drawn_at(tab, ".ring.truth", first_truth)
}

test "a mark can be moved until it's locked in, and not during or after the draining" {
  set_time_limit(2m)
  tab = open_game()
  expect tab.is_disabled("Lock in and drain")
  mark(tab, first_truth)
  beyond = Spot { x: 347, y: 373 }
  mark(tab, beyond)
  tab.double_click("Lock in and drain")
  mark(tab, first_truth)
  tab.press("enter")
  expect tab.is_visible("Draining…") and tab.is_disabled("Next round")
  wait(4s)
  mark(tab, first_truth)
  tab.press("left")
  expect is_drawn_at(tab, ".crosshair", beyond)
  expect prompt(tab) == ["You corrected too much", "Off by 9 mm, for 55 points."]
}

test "a dragged mark stays in the picture, and stops following once it's let go" {
  set_time_limit(2m)
  tab = open_game()
  tab.point_at(css("#marks"), 100, 100)
  expect tab.count(css(".crosshair")) == 0
  tab.pointer_down()
  tab.point_at(css("#marks"), 900, 200)
  tab.pointer_up()
  tab.point_at(css("#marks"), 300, 300)
  expect is_drawn_at(tab, ".crosshair", Spot { x: 800, y: 200 })
}
