// Starting a drill, playing it, and going back to the flight.
import test_tabs { css, wait }

import ./known { coin_in_honey, low_tip, past_truth }
import ./light/camera { Spot, middle }
import ./light/vessel { Shape }
import ./playing {
  CountedSeeds, drain, end_of_way, go_back, is_drawn_at, lock_in, mark, next_round, next_scene,
  nine_liquids, no_marks, open_game, practice, progress, prompt, readings, saved_score,
}
import ./rules/deal { deal_practice }
import ./ui/seeds { Seeds }

with test_tabs, Seeds = CountedSeeds {}

test "a drill leaves the score alone, and going back returns the mark and its image" {
  set_time_limit(10m)
  tab = open_game(seed: 77)
  mark(tab, low_tip)
  mark(tab, past_truth)
  practice(tab)
  for place in 0..2 {
    if place > 0 { next_scene(tab) }
    expect progress(tab) == ["Practice {place + 1} of 6"] and tab.count(css("#marks > *")) == 0
    expect prompt(tab) == ["Where is the coin, really?", "One coin lies in a tank of honey."]
    truth = deal_practice(coin_in_honey, 1, place).truth()
    mark(tab, truth)
    expect not tab.has_text(css("body"), "points")
    drain(tab)
    expect prompt(tab) == ["Right on it!", "Off by 0 mm."] and is_drawn_at(tab, ".truth", truth)
    expect tab.has_text(css(".story"), "from honey into air")
  }

  tab.point_at(css("#marks"), 400, 300)
  expect tab.is_visible("Pointer")
  go_back(tab)
  expect progress(tab) == ["Round 1 of 8", "0 points"] and not tab.is_visible("Pointer")
  expect is_drawn_at(tab, ".crosshair", past_truth) and is_drawn_at(tab, ".aiming-from", low_tip)
  expect tab.count(css(".ring.seemed, .ring.truth, .legend .path, .level")) == 0
  expect readings(tab) == List.filled(4, "not yet tried")
  expect saved_score(tab) == no_marks(77)
  tab.press_in(css("#board"), "h")
  expect tab.count(css(".way")) == 0 and not tab.is_visible("Show the way")
  drain(tab)
  expect prompt(tab)[1] == "Off by 8 mm, for 60 points." and readings(tab)[0] == "150%, too much"
}

test "going back to a finished round returns its verdict and level, and gives no second mark" {
  set_time_limit(10m)
  tab = open_game(seed: 77)
  mark(tab, low_tip)
  mark(tab, past_truth)
  drain(tab)
  tab.type("Pour it back", "40")
  saved = saved_score(tab)
  expect tab.is_enabled("Start over")

  practice(tab, shape: :bowl)
  expect tab.is_disabled("Start over")
  mark(tab, middle)
  always(() => readings(tab)[0] == "150%, too much", () => drain(tab))
  next_scene(tab)
  practice(tab, shape: :prism, thing: "marble", liquid: "water over rose syrup")
  expect progress(tab) == ["Practice 1 of 6"]
  expect prompt(tab)[1] == "One marble lies in a prism of water over rose syrup."

  go_back(tab)
  expect progress(tab) == ["Round 1 of 8", "60 points"]
  expect prompt(tab)[1] == "Off by 8 mm, for 60 points." and tab.value("Pour it back") == "40"
  mark(tab, middle)
  expect is_drawn_at(tab, ".crosshair", past_truth) and saved_score(tab) == saved
  next_round(tab)
  expect progress(tab) == ["Round 2 of 8", "60 points"]
}

test "each gauge offers its own things and nine liquids, and canceling changes nothing" {
  set_time_limit(10m)
  tab = open_game(seed: 77)
  if each(false, true) { practice(tab) }
  mark(tab, past_truth)
  before = tab.screen()
  for (shape, things) in [
    (Shape.tumbler, "straw cherry"),
    (Shape.tank, "straw cherry coin marble"),
    (Shape.bowl, "straw coin marble"),
    (Shape.prism, "straw coin marble"),
  ] {
    tab.click(css("#gauge-{shape.name} button"))
    expect tab.is_visible("Practice the {shape.name}")
    expect tab.texts(css("label:nth-child(1) option")).join(" ") == things
    expect tab.texts(css("label:nth-child(2) option")).join(", ") == nine_liquids
    if shape == :tank { tab.press("escape") } else { tab.click("Cancel") }
    expect tab.screen() == before and is_drawn_at(tab, ".crosshair", past_truth)
  }
}

test "nobody can start or leave a drill while a vessel drains" {
  set_time_limit(10m)
  tab = open_game(seed: 77)
  for is_drill in [false, true] {
    if is_drill { practice(tab) }
    lock_in(tab, middle)
    expect tab.count(css("[id^=gauge] button:disabled")) == 4
    if is_drill { expect tab.is_disabled("Back to my flight") }
    wait(4s)
    expect tab.count(css("[id^=gauge] button:enabled")) == 4
  }

  expect tab.is_enabled("Back to my flight")
}

test "a hint draws a line from the ringed image through the truth, and reveals nothing else" {
  set_time_limit(10m)
  puzzle = deal_practice(coin_in_honey, 1, 0)
  truth = puzzle.truth()
  expect puzzle.images.size > 1
  tab = open_game(seed: 77)
  practice(tab)
  tab.press("h")
  expect not tab.is_visible("Show the way")
  mark(tab, puzzle.images[0])
  expect tab.count(css(".way")) == 0 and tab.is_enabled("Show the way")

  if each(false, true) { tab.click("Show the way") } else { tab.press("h") }
  for image in puzzle.images[..2] {
    expect end_of_way(tab, 1) == image and is_drawn_at(tab, ".aiming-from", image)
    end = end_of_way(tab, 2)
    expect (image.distance_to(truth) + truth.distance_to(end)).is_near(
      image.distance_to(end),
      0.001,
    )
    expect end.is_in_picture(margin: -0.01) and not end.is_in_picture(margin: 0.01)
    tab.press("n")

    // A second H doesn't take it back.
    tab.press("h")
  }

  expect tab.count(css(".ring.seemed, .ring.truth, .legend .path, .level")) == 0
  mark(tab, truth)
  drain(tab)
  expect prompt(tab) == ["Right on it!", "Off by 0 mm, with a hint."]
  next_scene(tab)
  mark(tab, middle)
  expect tab.count(css(".way")) == 0 and tab.is_enabled("Show the way")
}
