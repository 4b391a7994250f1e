import test_tabs { css }

import ../light/camera { middle }
import ../playing { CountedSeeds, lock_in, open_game, open_round, practice }
import ./seeds { Seeds }

test "the page asks for the point that it scores" with test_tabs {
  set_time_limit(2m)
  (number, part) = each((0, "red tip"), (1, "coin"))
  expect open_round(number).texts(css("footer strong"))
    == ["Mark where the middle of the {part} really is."]
}

test "a screen reader is told of just the keys that work" with test_tabs, Seeds = CountedSeeds {} {
  set_time_limit(10m)
  board = css("#board")
  with_images =
    "The picture. The arrow keys move your mark, N chooses another image, and Enter locks it in."
  expect open_game(seed: 77).name_of(board) == with_images

  tab = open_round(2, seed: 77)
  expect tab.name_of(board) == "The picture. The arrow keys move your mark, and Enter locks it in."
  practice(tab)
  expect tab.name_of(board) == "{with_images} H shows the way."
  lock_in(tab, middle)
  expect tab.name_of(board) == "The picture. The arrow keys trace its light, and Enter goes on."
}
