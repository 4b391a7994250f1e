// Which image a mark is judged from, in rounds that have several.
import test_tabs { css }

import ./light/camera { Spot }
import ./playing { drag_mark, drain, is_drawn_at, open_game, prompt }

with test_tabs

// The first round of seed 77 shows the straw's tip twice, on opposite sides of the truth.
const low_tip = Spot { x: 342, y: 418 }
const past_truth = Spot { x: 362, y: 352 }

test "a mark that is dragged from an image to well past the truth is too much" {
  set_time_limit(2m)
  tab = open_game(seed: 77)
  drag_mark(tab, low_tip, past_truth)
  drain(tab)
  expect prompt(tab) == ["You corrected too much", "Off by 8 mm, for 60 points."]
  expect is_drawn_at(tab, ".ring.seemed", low_tip)
  expect tab.texts(css(".story")) == [
    "The light bent 14° from water into air. Your eye follows it straight back, so the straw's tip "
      + "seemed 16 mm lower. You allowed for 150% of that.",
  ]
  expect tab.texts(css("#gauge-tumbler .reading")) == ["150%, too much"]
}
