import test_tabs { css }

import ../known { puzzle_for }
import ../light/camera { middle }
import ../playing { open_round }
import ../rules/shot { Aim, Shot }

test "in any dealt round, some mark that the keys can reach is worth full points" {
  set_time_limit(2m)
  puzzle = puzzle_for(each(0..32))
  (truth, step) = (puzzle.truth(), step_for(KeyEvent {}))
  (right, down) = (((truth.x - middle.x) / step).round(), ((truth.y - middle.y) / step).round())
  aim = Aim.from_nearest(puzzle, middle.moved(right * step, down * step))
  expect Shot.of(puzzle, aim).points() == 100
}

test "the page asks for the point that it scores" with test_tabs {
  set_time_limit(2m)
  (number, part) = each((0, "red tip"), (1, "coin"))
  expect open_round(number).texts(css("footer strong"))
    == ["Mark where the middle of the {part} really is."]
}
