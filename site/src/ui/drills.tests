import test_tabs { BrowserTab, css, wait }

import ../playing {
  CountedSeeds, coin_in_honey, drag_mark, drain, is_drawn_at, next_scene, open_game, practice,
  progress, prompt,
}
import ../rules/deal { deal_practice }
import ../rules/shot { Shot }
import ./seeds { Seeds }

with test_tabs, Seeds = CountedSeeds {}

const tank_marks: List<Shot> = [
  Shot { shape: :tank, miss_mm: 9, correction: 60 },
  Shot { shape: :tank, miss_mm: 9, correction: 75 },
]

// Plays a whole drill, up to its summary, and returns the misses that its verdicts gave.
fn play(tab: BrowserTab, seed: Int, corrections: [Int], hints: Int) -> List<Text> {
  var misses = List<Text>()
  for place, percent in corrections {
    if place > 0 { next_scene(tab) }
    expect progress(tab) == ["Practice {place + 1} of 6"]
    puzzle = deal_practice(coin_in_honey, seed, place)
    (image, truth, share) = (puzzle.images[0], puzzle.truth(), F64(percent) / 100.0)
    drag_mark(tab, image, image.moved((truth.x - image.x) * share, (truth.y - image.y) * share))
    if place < hints { tab.press("h") }
    drain(tab)
    expect is_drawn_at(tab, ".ring.truth", truth)
    misses.push("{prompt(tab)[1].words().list()[2]} mm")
  }

  tab.click("See summary")
  misses
}

fn column(tab: BrowserTab, number: Int) -> List<Text> {
  tab.texts(css("dialog tbody tr > :nth-child({number})"))
}

test "the summary lists all six marks, averages those without a hint, and offers new scenes" {
  set_time_limit(40m)
  tab = open_game(shots: tank_marks, seed: 77)
  practice(tab)
  misses = play(tab, 1, [40, 100, 60, 80, 95, 103], 2)
  expect column(tab, 1) == ["1", "2", "3", "4", "5", "6"] and column(tab, 2) == misses
  expect column(tab, 3) == ["40%", "100%", "60%", "80%", "95%", "103%"]
  expect column(tab, 4) == ["yes", "yes", "no", "no", "no", "no"]
  expect tab.texts(css("#averages"))
    == ["In practice: 85%, about right. In flights: 68%, too little."]

  tab.press("escape")
  expect tab.count(css("#averages")) == 0 and tab.is_visible("Right on it!")
  tab.press("enter")
  expect tab.is_focused("Again")
  tab.press("enter")
  wait(50ms)
  expect tab.is_focused(css("#board"))
  tab.resize(340, 700)
  _ = play(tab, 2, [0, 0, 0, 0, 0, 0], 6)
  expect tab.texts(css("#averages"))
    == ["In practice: no marks without a hint. In flights: 68%, too little."]
  expect not tab.overflows_horizontally(css("dialog"))
  expect tab.bounding_box(css("dialog table")).width <= tab.bounding_box(css("#averages")).width

  tab.click(css("dialog button", text: "Back to my flight"))
  wait(50ms)
  expect progress(tab) == ["Round 3 of 8", "110 points"] and tab.count(css("dialog")) == 0
  expect tab.is_focused(css("#board"))
}
