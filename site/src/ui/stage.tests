import test_tabs { BrowserTab, TestColor, css, wait }

import ../known { first_truth, puzzle_for }
import ../light/camera { middle }
import ../playing { drain, is_drawn_at, mark, open_game, open_round }
import ../rules/shot { Aim, Shot }

// The page's words, and a cut down the diagram, which any light to the eye has to cross.
fn what_shows(tab: BrowserTab) -> (Text, List<TestColor>) {
  cut = List.filled_by(100, i => tab.color_at(css("#diagram"), 130, F64(i) * 2.5))
  (tab.screen(), cut)
}

test "the keys and the pointer get the same from the page, before and after the final mark"
    with test_tabs {
  set_time_limit(3m)
  (start, goal) = (Spot { x: 340, y: 380 }, Spot { x: 360, y: 400 })
  tab = open_game()
  mark(tab, start)
  if each(false, true) {
    drain(tab)
    wait(2s)
  }

  before = what_shows(tab)
  tab.press("shift+right")
  tab.press("shift+down")
  by_keys = what_shows(tab)
  tab.press("shift+up")
  mark(tab, goal)
  expect by_keys == what_shows(tab)
  expect by_keys != before
}

test "the keys can put the mark right on the target" with test_tabs {
  set_time_limit(2m)
  tab = open_game()
  tab.focus(css("#board"))
  for key in ["shift+left", "shift+down"] {
    for _ in 0..4 { tab.press(key) }
  }

  // The mark is now at (320, 380).
  for _ in 0..10 { tab.press("right") }
  for _ in 0..7 { tab.press("down") }
  expect is_drawn_at(tab, ".crosshair", first_truth)
}

test "in any dealt round, some mark that the keys can reach is worth full points" {
  set_time_limit(2m)
  puzzle = puzzle_for(each(0..32))
  (truth, step) = (puzzle.truth(), step_for(KeyEvent {}))
  (right, down) = (((truth.x - middle.x) / step).round(), ((truth.y - middle.y) / step).round())
  aim = Aim.from_nearest(puzzle, middle.moved(right * step, down * step))
  expect Shot.of(puzzle, aim).points() == 100
}

test "the page asks for the point that it scores" with test_tabs {
  set_time_limit(2m)
  (number, part) = each((0, "red tip"), (1, "coin"))
  expect open_round(number).texts(css("footer strong"))
    == ["Mark where the middle of the {part} really is."]
}
