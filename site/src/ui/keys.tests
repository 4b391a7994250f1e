import test_tabs { BrowserTab, TestColor, css, wait }

import ../known {
  among_the_three, first_truth, high_tip, largest_image, low_tip, near_first_coin, past_truth,
  puzzle_for, right_of_middle,
}
import ../light/camera { Spot, middle }
import ../playing {
  CountedSeeds, Screen, drain, is_drawn_at, lock_in, mark, no_marks, open_game, open_round,
  out_of_view, point_at, practice, progress, prompt, refill_menu, save_elsewhere, saved_score,
  start_over,
}
import ../rules/shot { Aim, Shot }
import ./seeds { Seeds }

with test_tabs, Seeds = CountedSeeds {}

test "a round can be played from the keyboard, and the next starts clean" {
  set_time_limit(2m)
  tab = open_game()
  tab.press_in(css("#board"), "enter")
  expect tab.is_visible("Where does the straw really end?")
  for _ in 0..4 {
    tab.press("shift+left")
    tab.press("shift+down")
  }

  // A press moves one pixel, and each repeat of a held key moves four.
  for key in ["right", "down"] {
    tab.key_down(key)
    for _ in 0..2 { tab.key_repeat(key) }
    tab.key_up(key)
  }

  for key in ["left", "up"] { tab.press(key) }
  expect is_drawn_at(tab, ".crosshair", Spot { x: 328, y: 388 })
  tab.press("enter")
  wait(4s)
  expect prompt(tab) == ["Right on it!", "Off by 1 mm, for 95 points."]

  tab.press("enter")
  wait(200ms)
  expect tab.has_text(css(".prompt"), "a tank of water")
  expect tab.count(css("#marks > *")) == 0 and tab.is_disabled("Lock in and drain")
}

test "the keys can put the mark right on the target" {
  set_time_limit(2m)
  tab = open_game()
  tab.focus(css("#board"))
  for key in ["shift+left", "shift+down"] {
    for _ in 0..4 { tab.press(key) }
  }

  // The mark is now at (320, 380).
  for _ in 0..10 { tab.press("right") }
  for _ in 0..7 { tab.press("down") }
  expect is_drawn_at(tab, ".crosshair", first_truth)
}

test "in any dealt round, some mark that the keys can reach is worth full points" {
  set_time_limit(2m)
  puzzle = puzzle_for(each(0..32))
  (truth, step) = (puzzle.truth(), step_for(KeyEvent {}))
  (right, down) = (((truth.x - middle.x) / step).round(), ((truth.y - middle.y) / step).round())
  aim = Aim.from_nearest(puzzle, middle.moved(right * step, down * step))
  expect Shot.of(puzzle, aim).points() == 100
}

// The page's words, and a cut down the diagram, which any light to the eye has to cross.
fn what_shows(tab: BrowserTab) -> (Text, List<TestColor>) {
  cut = List.filled_by(100, i => tab.color_at(css("#diagram"), 130, F64(i) * 2.5))
  (tab.screen(), cut)
}

test "the keys and the pointer get the same from the page, before and after the final mark" {
  set_time_limit(3m)
  (start, goal) = (Spot { x: 340, y: 380 }, Spot { x: 360, y: 400 })
  tab = open_game()
  mark(tab, start)
  if each(false, true) {
    drain(tab)
    wait(2s)
  }

  before = what_shows(tab)
  tab.press("shift+right")
  tab.press("shift+down")
  by_keys = what_shows(tab)
  tab.press("shift+up")
  mark(tab, goal)
  expect by_keys == what_shows(tab)
  expect by_keys != before
}

test "the arrow keys work as soon as the page opens, and after starting over" {
  set_time_limit(10m)
  (width, height) = each((1280, 800), (853, 600))
  screen = Screen { width, height }
  tab = open_game(seed: 77, screen: screen)
  tab.press("right")
  expect is_drawn_at(tab, ".crosshair", right_of_middle) and out_of_view(tab, screen) == ""
  tab.press("enter")
  wait(4s)
  expect prompt(tab)[1] == "Off by 30 mm, for 0 points."

  start_over(tab)
  expect tab.count(css(".crosshair")) == 0
  tab.press("right")
  expect is_drawn_at(tab, ".crosshair", right_of_middle) and out_of_view(tab, screen) == ""
}

test "Enter on the button chooses again and again, and never locks the mark in" {
  set_time_limit(2m)
  tab = open_round(1, seed: 77)
  mark(tab, among_the_three)
  tab.press_in("Other image", "enter")
  tab.press("enter")
  expect is_drawn_at(tab, ".ring.aiming-from", largest_image)
}

test "a drill can be played by keyboard, and a second Enter on going back locks nothing in" {
  set_time_limit(10m)
  tab = open_game(seed: 77)
  mark(tab, past_truth)
  tab.press_in(css("#gauge-tumbler button"), "enter")
  for key in ["down", "tab", "end", "tab", "tab", "enter"] { tab.press(key) }
  wait(50ms)
  expect prompt(tab)[1] == "One cherry lies behind a tumbler of water over honey."
  tab.press("shift+left")
  expect is_drawn_at(tab, ".crosshair", middle.moved(-20, 0))
  tab.press("enter")
  wait(4s)
  tab.press("enter")
  wait(50ms)
  expect progress(tab) == ["Practice 2 of 6"]

  tab.press_in("Back to my flight", "enter")
  tab.press("enter")
  expect tab.is_focused(css("#prompt")) and tab.is_enabled("Lock in and drain")
  expect is_drawn_at(tab, ".crosshair", past_truth)
}

test "a scene can be refilled by keyboard alone, and the flight is left as it was" {
  set_time_limit(10m)
  tab = open_game(seed: 77)
  mark(tab, middle)
  before = tab.screen()
  expect not tab.is_visible(refill_menu)
  practice(tab)
  for key in ["tab", "up", "up", "down"] { tab.press(key) }
  expect prompt(tab)[1] == "One coin lies in a tank of rose syrup." and tab.is_focused(refill_menu)
  expect tab.count(css("#marks > *")) == 0

  tab.press_in("Back to my flight", "enter")
  wait(50ms)
  expect tab.screen() == before and is_drawn_at(tab, ".crosshair", middle)
  expect prompt(tab)[1] == "Its one red tip is in a tumbler of water."
  expect saved_score(tab) == no_marks(77)
}

test "a dialog or a menu keeps its keys when another tab moves the flight on, and so does the slider" {
  set_time_limit(10m)
  tab = open_game(seed: 77)
  tab.click(css("#gauge-tank button"))
  save_elsewhere(tab, no_marks(1))
  tab.press("down")
  expect tab.value("Thing") == "cherry" and tab.count(css(".crosshair")) == 0
  tab.click("Cancel")

  practice(tab)
  tab.focus(refill_menu)
  save_elsewhere(tab, no_marks(77))
  for _ in 0..2 { tab.press("up") }
  expect tab.value(refill_menu) == "curacao" and tab.count(css(".crosshair")) == 0

  mark(tab, middle)
  drain(tab)
  tab.focus("Pour it back")
  for _ in 0..2 { tab.press("right") }
  expect tab.value("Pour it back") == "2" and tab.is_focused("Pour it back")
}

test "the right button, a browser's shortcuts and the repeats of a held N or Enter do nothing" {
  set_time_limit(3m)
  tab = open_game(seed: 77)
  mark(tab, low_tip)
  point_at(tab, high_tip)
  tab.right_click(css("#marks"))
  for key in ["alt+right", "ctrl+enter"] { tab.press(key) }
  expect is_drawn_at(tab, ".crosshair", low_tip) and is_drawn_at(tab, ".aiming-from", low_tip)
  expect tab.is_enabled("Lock in and drain")

  tab.key_down("n")
  tab.key_repeat("n")
  tab.key_up("n")
  expect is_drawn_at(tab, ".aiming-from", high_tip)

  tab.key_down("enter")
  for _ in 0..6 {
    wait(1s)
    tab.key_repeat("enter")
  }

  tab.key_up("enter")
  wait(50ms)
  expect progress(tab)[0] == "Round 1 of 8"
  expect prompt(tab) == ["You corrected too much", "Off by 16 mm, for 20 points."]
  tab.press("enter")
  wait(50ms)
  expect progress(tab)[0] == "Round 2 of 8"
}

test "Enter on the hint leaves the keys with it, and an arrow works at once after going back" {
  set_time_limit(10m)
  tab = open_game(seed: 77)
  practice(tab)
  mark(tab, near_first_coin)
  tab.press_in("Show the way", "enter")
  tab.press("enter")
  expect tab.count(css(".way")) == 1 and tab.is_focused("Show the way")
  expect tab.is_enabled("Lock in and drain")

  tab.press_in("Back to my flight", "enter")
  tab.press("down")
  expect is_drawn_at(tab, ".crosshair", middle.moved(0, 1)) and tab.is_focused(css("#board"))
}

test "a screen reader is told of just the keys that work" {
  set_time_limit(10m)
  board = css("#board")
  with_images =
    "The picture. The arrow keys move your mark, N chooses another image, and Enter locks it in."
  expect open_game(seed: 77).name_of(board) == with_images

  tab = open_round(2, seed: 77)
  expect tab.name_of(board) == "The picture. The arrow keys move your mark, and Enter locks it in."
  practice(tab)
  expect tab.name_of(board) == "{with_images} H shows the way."
  lock_in(tab, middle)
  expect tab.name_of(board) == "The picture. The arrow keys trace its light, and Enter goes on."
}
