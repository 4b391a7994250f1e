import test_tabs { BrowserTab, css, open_blank_tab, wait }

import ./known { first_image, first_truth }
import ./light/camera { Spot }
import ./playing { drain, is_drawn_at, mark, narrow_screen, open_game, prompt }

with test_tabs

fn is_red_at(tab: BrowserTab, spot: Spot) -> Bool {
  scale = tab.bounding_box(css("#picture")).width / 800.0
  color = tab.color_at(css("#picture"), spot.x * scale, spot.y * scale)
  color.r > color.g + 60 and color.r > color.b + 60
}

test "the straw's tip is painted at its image, drains to the truth, and goes back when refilled" {
  set_time_limit(2m)
  tab = open_game()
  expect prompt(tab)
    == ["Where does the straw really end?", "Its one red tip is in a tumbler of water."]
  expect is_red_at(tab, first_image) and not is_red_at(tab, first_truth)

  mark(tab, first_image)
  expect tab.count(css(".ring")) == 0
  drain(tab)
  expect prompt(tab) == ["You corrected too little", "Off by 17 mm, for 15 points."]
  expect is_red_at(tab, first_truth) and not is_red_at(tab, first_image)
  expect is_drawn_at(tab, ".ring.seemed", first_image)
    and is_drawn_at(tab, ".ring.truth", first_truth)

  tab.type("Pour it back", "100")
  wait(200ms)
  expect is_red_at(tab, first_image) and is_drawn_at(tab, ".ring.truth", first_truth)
}

test "a mark can be moved until it's locked in, and not during or after the draining" {
  set_time_limit(2m)
  tab = open_game()
  expect tab.is_disabled("Lock in and drain")
  mark(tab, first_truth)
  beyond = Spot { x: 347, y: 373 }
  mark(tab, beyond)
  tab.double_click("Lock in and drain")
  mark(tab, first_truth)
  tab.press("enter")
  expect tab.is_visible("Draining…") and tab.is_disabled("Next round")
  wait(4s)
  mark(tab, first_truth)
  tab.press("left")
  expect is_drawn_at(tab, ".crosshair", beyond)
  expect prompt(tab) == ["You corrected too much", "Off by 9 mm, for 55 points."]
}

test "a dragged mark stays in the picture, and stops following once it's let go" {
  set_time_limit(2m)
  tab = open_game()
  tab.point_at(css("#marks"), 100, 100)
  expect tab.count(css(".crosshair")) == 0
  tab.pointer_down()
  tab.point_at(css("#marks"), 900, 200)
  tab.pointer_up()
  tab.point_at(css("#marks"), 300, 300)
  expect is_drawn_at(tab, ".crosshair", Spot { x: 800, y: 200 })
}

test "a round can be played from the keyboard, and the next starts clean" {
  set_time_limit(2m)
  tab = open_game()
  tab.press_in(css("#board"), "enter")
  expect tab.is_visible("Where does the straw really end?")
  for _ in 0..4 {
    tab.press("shift+left")
    tab.press("shift+down")
  }

  // A press moves one pixel, and each repeat of a held key moves four.
  for key in ["right", "down"] {
    tab.key_down(key)
    for _ in 0..2 { tab.key_repeat(key) }
    tab.key_up(key)
  }

  for key in ["left", "up"] { tab.press(key) }
  expect is_drawn_at(tab, ".crosshair", Spot { x: 328, y: 388 })
  tab.press("enter")
  wait(4s)
  expect prompt(tab) == ["Right on it!", "Off by 1 mm, for 95 points."]

  tab.press("enter")
  wait(200ms)
  expect tab.has_text(css(".prompt"), "a tank of water")
  expect tab.count(css("#marks > *")) == 0 and tab.is_disabled("Lock in and drain")
}

test "the page fits a phone, where a second finger takes over the mark from the first" {
  set_time_limit(2m)
  tab = open_game(screen: narrow_screen)
  tab.finger_down(css("#marks"), 100, 100)
  tab.finger_down(css("#marks"), 400, 200, finger: 2)
  tab.finger_move(css("#marks"), 200, 300)
  expect is_drawn_at(tab, ".crosshair", Spot { x: 400, y: 200 })
  tab.finger_up()
  tab.finger_move(css("#marks"), 600, 400, finger: 2)
  expect is_drawn_at(tab, ".crosshair", Spot { x: 600, y: 400 })
  expect not tab.overflows_horizontally(css("html"))
}

test "a first visit, or one with a damaged score, opens on a straw" {
  set_time_limit(2m)
  tab = open_blank_tab()
  if each(false, true) { tab.store(:local, "scorebook", `{"seed":1,"shots":[7]}`) }
  tab.visit("/")
  wait(50ms)
  expect tab.is_visible("Where does the straw really end?") and tab.is_visible("0 points")
}
