// What's in view on each size of screen, and what touch and scrolling do there.
import test_tabs { BrowserTab, css, wait }

import ./known { high_tip, near_first_coin, right_of_middle }
import ./light/camera { Spot, middle }
import ./playing {
  CountedSeeds, Screen, drain, is_drawn_at, is_in_view, main_button, mark, narrow_screen,
  next_round, no_marks, open_game, out_of_view, point_at, practice, progress, prompt, refill_menu,
  refill_with, resize, save_elsewhere, sideways_phone, start_over, tap_at, upright_phone,
}
import ./rules/shot { Shot }
import ./ui/seeds { Seeds }

with test_tabs, Seeds = CountedSeeds {}

// Drags a finger up or down the screen, wherever the page has been scrolled to.
fn swipe(tab: BrowserTab, x: F64, from: F64, to: F64) {
  top = tab.bounding_box(css("html")).y
  tab.finger_down(css("html"), x, from - top)
  tab.finger_move(css("html"), x, to - top)
  tab.finger_up()
}

test "the page fits a phone, where a second finger takes over the mark from the first" {
  set_time_limit(2m)
  tab = open_game(screen: narrow_screen)
  tab.finger_down(css("#marks"), 100, 100)
  tab.finger_down(css("#marks"), 400, 200, finger: 2)
  tab.finger_move(css("#marks"), 200, 300)
  expect is_drawn_at(tab, ".crosshair", Spot { x: 400, y: 200 })
  tab.finger_up()
  tab.finger_move(css("#marks"), 600, 400, finger: 2)
  expect is_drawn_at(tab, ".crosshair", Spot { x: 600, y: 400 })
  expect not tab.overflows_horizontally(css("html"))
}

test "a drill can be started, hinted and left by touch, on a phone" {
  set_time_limit(10m)
  tab = open_game(seed: 77, screen: narrow_screen)
  tab.tap(css("#gauge-tank button"))
  tab.type("Thing", "coin")
  tab.type("Liquid", "honey")
  tab.tap("Start")
  wait(50ms)

  // The gauges are far down the page, and the drill has to come into view.
  for part in [".progress", "#prompt", "#board"] {
    box = tab.bounding_box(css(part))
    expect box.y >= 0.0 and box.y + box.height <= F64(narrow_screen.height)
  }

  tab.tap(css("#marks"))
  tab.tap("Show the way")
  wait(300ms)
  expect tab.count(css(".way")) == 1 and not tab.overflows_horizontally(css("html"))
  tab.tap("Back to my flight")
  expect progress(tab) == ["Round 1 of 8", "0 points"] and tab.count(css("#marks > *")) == 0
}

test "on a phone, a refill leaves the picture where it is, and hands the keys back to it" {
  set_time_limit(10m)
  tab = open_game(seed: 77, screen: narrow_screen)
  practice(tab)
  tab.tap(css("#marks"))
  board = tab.bounding_box(css("#board"))
  box = tab.bounding_box(refill_menu)
  expect box.y >= board.y + board.height
    and box.y + box.height <= F64(narrow_screen.height)
    and box.height >= 44.0

  tab.tap(refill_menu)
  refill_with(tab, "water over mint cordial")
  expect prompt(tab)[1] == "One coin lies in a tank of water over mint cordial."
  expect tab.bounding_box(css("#board")) == board and tab.is_focused(css("#board"))
  expect is_drawn_at(tab, ".crosshair", middle) and not tab.overflows_horizontally(css("html"))
}

test "a drill can be played on a phone that's held sideways" {
  set_time_limit(10m)
  (width, height) = each((844, 390), (667, 320))
  screen = Screen { width, height, is_touch: true }
  tab = open_game(seed: 77, screen: screen)
  practice(tab)
  expect out_of_view(tab, screen) == ""
  tap_at(tab, near_first_coin)

  picture = tab.bounding_box(css("#picture"))
  (beside, low) = (picture.x + picture.width + 60.0, F64(height) - 20.0)
  for _ in 0..4 { swipe(tab, beside, low, 20) }
  expect is_in_view(tab, screen, "#gauge-prism")
  for _ in 0..4 { swipe(tab, beside, 20, low) }
  expect out_of_view(tab, screen) == "" and is_drawn_at(tab, ".crosshair", near_first_coin)

  refill_with(tab, "mint cordial")
  tab.tap("Lock in and drain")
  wait(4s)
  expect prompt(tab)[1] == "Off by 5 mm." and tab.has_text(css(".story"), "allowed for 65% of")
  expect out_of_view(tab, screen) == ""
}

test "an upright phone has the question, the picture and the button one above another" {
  set_time_limit(2m)
  tab = open_game(seed: 77, screen: upright_phone)
  boxes = ["#prompt", "#picture", main_button].map(part => tab.bounding_box(css(part)))
  expect boxes.all(box => box.x == 14.0 and box.width == 362.0)
    and out_of_view(tab, upright_phone) == ""
  for i in 1..3 { expect boxes[i].y > boxes[i - 1].y + boxes[i - 1].height }
}

test "any sideways phone has a large picture, the longest question and the button, and room to swipe" {
  set_time_limit(10m)
  tab = open_game(seed: 77, screen: sideways_phone)
  if each(false, true) {
    practice(tab, shape: :prism, thing: "straw", liquid: "water over mint cordial")
  }

  for width in [667, 740, 844, 900, 901, 932, 1024] {
    for height in [320, 360, 390, 430, 480] {
      screen = Screen { ..sideways_phone, width, height }
      resize(tab, screen)
      picture = tab.bounding_box(css("#picture"))
      expect out_of_view(tab, screen) == ""
      expect picture.height >= 240.0 and F64(width) - (picture.x + picture.width) >= 200.0
      expect not tab.overflows_horizontally(css("html"))
    }
  }
}

// Every way that a scene comes to show.
type Opening = next_round | new_flight | start_over | other_tab | drill | next_scene | going_back

// The last step is taken from the foot of the page.
fn open_scene_by(opening: Opening, screen: Screen) -> BrowserTab {
  played = if opening == :new_flight { 7 } else { 1 }
  shots = List.filled(played, Shot { shape: :tank, miss_mm: 20, correction: 0 })
  tab = open_game(shots: shots, seed: 77, screen: screen)
  if opening is :next_scene | :going_back { practice(tab) }
  if opening is :next_round | :new_flight | :next_scene {
    mark(tab, middle)
    drain(tab)
  }

  if opening == :other_tab { tab.click("Above") }
  tab.scroll_by(css("#gauge-prism"), 0, 2000)
  match opening {
    :next_round | :next_scene => tab.press("enter")
    :new_flight => for _ in 0..2 { tab.press("enter") }
    :start_over => start_over(tab)
    :other_tab => save_elsewhere(tab, no_marks(1))
    :drill => practice(tab)
    :going_back => tab.press_in("Back to my flight", "enter")
  }

  wait(50ms)
  tab
}

test "however a scene comes to show, it opens in view, and the arrow keys work at once" {
  set_time_limit(10m)
  tab = open_scene_by(Opening.all[each(0..7)], sideways_phone)
  expect tab.is_disabled("Lock in and drain") and out_of_view(tab, sideways_phone) == ""
  tab.press("right")
  expect is_drawn_at(tab, ".crosshair", right_of_middle) and out_of_view(tab, sideways_phone) == ""
}

// A browser gives the picture a touch that only comes near it.
test "no swipe that starts outside the picture moves the mark, and nor does the wheel" {
  set_time_limit(10m)
  (width, height) = each((844, 390), (390, 600))
  tab = open_game(seed: 77, screen: Screen { width, height, is_touch: true })
  tap_at(tab, middle)
  for gap in [2.0, 5.0, 8.0, 12.0] {
    for is_left in [true, false] {
      box = tab.bounding_box(css("#picture"))
      x = if is_left { box.x - gap } else { box.x + box.width + gap }
      (high, low) = (box.y + 100.0, box.y + 160.0)
      swipe(tab, x, low, high)
      swipe(tab, x, high, low)
      expect is_drawn_at(tab, ".crosshair", middle)
    }
  }

  // The wheel turns once with the mouse's button still down, and once after it's let go.
  point_at(tab, middle)
  tab.pointer_down()
  tab.scroll_by(css("#marks"), 0, 40)
  tab.pointer_up()
  tab.scroll_by(css("#marks"), 0, 40)
  expect tab.bounding_box(css("html")).y < 0.0 and is_drawn_at(tab, ".crosshair", middle)
}

test "in a short window, the verdict and the next question stay in view with the picture" {
  set_time_limit(10m)
  (width, height) = each((853, 600), (768, 500))
  screen = Screen { width, height }
  tab = open_game(seed: 77, screen: screen)
  mark(tab, Spot { x: 342, y: 300 })
  drain(tab)
  expect prompt(tab) == ["You corrected too little", "Off by 26 mm, for 0 points."]
  expect out_of_view(tab, screen) == ""
  next_round(tab)
  expect tab.has_text(css("#prompt"), "a tank of water") and out_of_view(tab, screen) == ""
}

// They're on both sides of each width and height at which the layout changes.
const windows = [
  (320, 480), (600, 481), (601, 481), (480, 320), (900, 480), (900, 481), (900, 700), (901, 481),
  (1280, 540), (1920, 600),
]

test "in any window, however it's scrolled, locking in leaves the verdict and the picture in view" {
  set_time_limit(10m)
  is_by_key = each(false, true)
  tab = open_game(seed: 77)
  for (width, height) in windows {
    screen = Screen { width, height }
    resize(tab, screen)
    save_elsewhere(tab, no_marks(77))
    tab.press_in(css("#board"), "left")
    tab.scroll_by(css("#gauge-prism"), 0, 2000)
    if is_by_key { tab.press("enter") } else { tab.click("Lock in and drain") }
    expect tab.is_visible("Draining…") and out_of_view(tab, screen) == ""
  }
}

test "in any window, the longest verdict leaves room for the picture and the button" {
  set_time_limit(10m)
  (width, height) = each((320, 480), (601, 481), (901, 481), (667, 320))
  screen = Screen { width, height, is_touch: true }
  tab = open_game(seed: 77, screen: screen)
  mark(tab, high_tip)
  mark(tab, Spot { x: 420, y: 372 })
  drain(tab)
  expect prompt(tab)[0] == "About the right amount, but wide" and out_of_view(tab, screen) == ""
}
