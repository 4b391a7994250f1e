import test_tabs { BrowserTab, css, wait }

import ../known { coin_in_honey, corrected }
import ../playing {
  CountedSeeds, drag_mark, drain, is_drawn_at, narrow_screen, next_scene, open_game, practice,
  progress, prompt, refill_with, resize,
}
import ../rules/deal { deal_practice }
import ../rules/puzzle { Puzzle }
import ../rules/refill { refilled }
import ../rules/shot { Shot }
import ./seeds { Seeds }

with test_tabs, Seeds = CountedSeeds {}

const tank_marks: List<Shot> = [
  Shot { shape: :tank, miss_mm: 9, correction: 60 },
  Shot { shape: :tank, miss_mm: 9, correction: 75 },
]

const all_honey = List.filled(6, Drink.honey)

// Plays a whole drill, up to its summary, and returns the misses that its verdicts gave.
fn play(tab: BrowserTab, seed: Int, drinks: [Drink], corrections: [Int], hints: Int) -> List<Text> {
  var misses = List<Text>()
  for place, percent in corrections {
    if place > 0 { next_scene(tab) }
    expect progress(tab) == ["Practice {place + 1} of 6"]
    scene = refilled(deal_practice(coin_in_honey, seed, place).scene, drinks[place])
    puzzle = Puzzle.of(scene) else panic("the drink is on offer")
    if drinks[place] != :honey { refill_with(tab, words.name_of_drink(drinks[place].liquids)) }
    (image, truth) = (puzzle.images[0], puzzle.truth())
    drag_mark(tab, image, corrected(image, truth, percent))
    if place < hints { tab.press("h") }
    drain(tab)
    expect is_drawn_at(tab, ".ring.truth", truth)
    misses.push("{prompt(tab)[1].words().list()[2]} mm")
  }

  tab.click("See summary")
  misses
}

fn column(tab: BrowserTab, number: Int) -> List<Text> {
  tab.texts(css("dialog tbody tr > :nth-child({number})"))
}

fn check_summary_fits(tab: BrowserTab) {
  expect not tab.overflows_horizontally(css("dialog, dialog th, dialog td"))
  expect tab.bounding_box(css("dialog table")).width <= tab.bounding_box(css("#averages")).width
}

test "the summary lists all six marks, averages those without a hint, and offers new scenes" {
  set_time_limit(40m)
  tab = open_game(shots: tank_marks, seed: 77)
  practice(tab)
  misses = play(tab, 1, all_honey, [40, 100, 60, 80, 95, 103], 2)
  expect column(tab, 1) == ["1", "2", "3", "4", "5", "6"] and column(tab, 3) == misses
  expect column(tab, 4) == ["40%", "100%", "60%", "80%", "95%", "103%"]
  expect column(tab, 5) == ["yes", "yes", "no", "no", "no", "no"]
  expect tab.texts(css("#averages"))
    == ["In practice: 85%, about right. In flights: 68%, too little."]

  tab.press("escape")
  expect tab.count(css("#averages")) == 0 and tab.is_visible("Right on it!")
  tab.press("enter")
  expect tab.is_focused("Again")
  tab.press("enter")
  wait(50ms)
  expect tab.is_focused(css("#board"))
  resize(tab, narrow_screen)
  _ = play(tab, 2, all_honey, [0, 0, 0, 0, 0, 0], 6)
  expect tab.texts(css("#averages"))
    == ["In practice: no marks without a hint. In flights: 68%, too little."]
  check_summary_fits(tab)

  tab.click(css("dialog button", text: "Back to my flight"))
  wait(50ms)
  expect progress(tab) == ["Round 3 of 8", "110 points"] and tab.count(css("dialog")) == 0
  expect tab.is_focused(css("#board"))
}

test "the summary gives each mark's liquid, averages refilled scenes too, and fits a phone" {
  set_time_limit(20m)
  tab = open_game(seed: 77, screen: narrow_screen)
  practice(tab)
  drinks: List<Drink> = [:mint, :honey, :honey, :water, :honey, :honey]
  _ = play(tab, 1, drinks, [60, 80, 95, 103, 100, 70], 0)
  expect column(tab, 2) == ["mint cordial", "honey", "honey", "water", "honey", "honey"]
  expect column(tab, 4) == ["60%", "80%", "95%", "103%", "100%", "70%"]
  expect column(tab, 5) == List.filled(6, "no")
  expect tab.texts(css("#averages"))
    == ["In practice: 85%, about right. In flights: not yet tried."]
  check_summary_fits(tab)

  tab.click("Again")
  wait(50ms)
  expect prompt(tab)[1] == "One coin lies in a tank of honey."
}

test "the longest names fit a phone's summary, and the last scene's refill isn't played again" {
  set_time_limit(20m)
  tab = open_game(seed: 77, screen: narrow_screen)
  practice(tab)
  drinks: List<Drink> = [
    :water_on_mint, :curacao, :water_on_mint, :water_on_curacao, :mint, :water_on_rose,
  ]
  _ = play(tab, 1, drinks, List.filled(6, 200), 6)
  expect column(tab, 2)[2..]
    == ["water over mint cordial", "water over blue syrup", "mint cordial", "water over rose syrup"]
  check_summary_fits(tab)

  tab.click("Again")
  wait(50ms)
  expect prompt(tab)[1] == "One coin lies in a tank of honey."
}
