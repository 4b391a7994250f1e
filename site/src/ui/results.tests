import test_tabs { BrowserTab, css, wait }

import ../known { puzzle_for }
import ../light/camera { Spot }
import ../light/vessel { Shape }
import ../playing { drain, go_back, mark, open_game, progress, prompt, readings, reload }
import ../rules/shot { Correction, Shot }

// These are worth 90, 50, 0, 75, 25, 95 and 60 points.
const seven_shots: List<Shot> = [
  Shot { shape: :tumbler, miss_mm: 2, correction: 95 },
  Shot { shape: :tank, miss_mm: 10, correction: 150 },
  Shot { shape: :tumbler, miss_mm: 31, correction: 20 },
  Shot { shape: :bowl, miss_mm: 5, correction: 80 },
  Shot { shape: :prism, miss_mm: 15, correction: 40 },
  Shot { shape: :tank, miss_mm: 1, correction: 104 },
  Shot { shape: :prism, miss_mm: 8, correction: 70 },
]

test "the eighth round ends a flight, whose results add up, and another follows" with test_tabs {
  set_time_limit(2m)
  tab = open_game(shots: seven_shots)
  expect progress(tab) == ["Round 8 of 8", "395 points"]
  mark(tab, puzzle_for(7).truth())
  drain(tab)
  expect progress(tab) == ["Round 8 of 8", "495 points"]

  tab.click("See results")
  expect tab.is_visible("You have the eye of a kingfisher")
  expect tab.texts(css("#summary")) == ["495 of 800 points."]
  expect tab.texts(css(".rounds strong")) == ["90", "50", "0", "75", "25", "95", "60", "100"]
  expect tab.texts(css(".rounds small"))[..3] == ["about right", "too much", "too little"]
  expect tab.attribute(css(".rounds li:nth-child(2) .glass span"), "style") == "height: 50%;"
  expect tab.attribute(css(".pips li:nth-child(4) span"), "style") == "height: 75%;"

  tab.press("escape")
  expect tab.count(css("#summary")) == 0 and tab.is_visible("Right on it!")
  tab.click("See results")
  tab.click("Pour 8 more")
  wait(50ms)
  expect progress(tab) == ["Round 1 of 8", "0 points"]
  expect tab.count(css("#summary")) == 0 and tab.count(css(".dot")) == 8
}

test "a second flight is compared with the first, and a reload goes on to a third" with test_tabs {
  set_time_limit(3m)
  shots = List.filled(8, Shot { shape: :tank, miss_mm: 10, correction: 100 })
    + List.filled(7, Shot { shape: :tank, miss_mm: 9, correction: 100 })
  tab = open_game(shots: shots, seed: 77)
  mark(tab, Spot { x: 390, y: 396 })
  drain(tab)
  expect prompt(tab) == ["Right on it!", "Off by 0 mm, for 100 points."]

  tab.click("See results")
  expect tab.texts(css(".results p, .results h2")) == [
    "Tasting flight 2",
    "You have the eye of a kingfisher",
    "485 of 800 points. That beats your best of 400.",
  ]
  reload(tab)
  expect progress(tab) == ["Round 1 of 8", "0 points"] and tab.count(css("dialog")) == 0
}

// Finishes a flight of seed 77, whose eighth mark is 130% on the prism, and opens its results.
fn open_results(corrections: [Correction]) -> BrowserTab {
  shapes: List<Shape> = [:tumbler, :tank, :tumbler, :bowl, :prism, :tank, :bowl]
  shots = List.filled_by(7, i => Shot { shape: shapes[i], miss_mm: 9, correction: corrections[i] })
  tab = open_game(shots: shots, seed: 77)
  mark(tab, Spot { x: 325, y: 362 })
  drain(tab)
  tab.click("See results")
  tab
}

test "the results offer the weakest vessel, and going back gives the last verdict" with test_tabs {
  set_time_limit(3m)
  tab = open_results([60, 75, 90, 105, 120, 135, 150])
  verdict = prompt(tab)
  expect readings(tab)
    == ["75%, too little", "105%, about right", "128%, too much", "125%, too much"]
  tab.click("Practice the bowl")
  tab.press("escape")
  expect tab.count(css("dialog")) == 1 and tab.is_focused(css(".results button:last-child"))

  tab.click("Practice the bowl")
  tab.click("Start")
  wait(50ms)
  expect tab.count(css("dialog")) == 0 and tab.is_focused(css("#board"))
  expect prompt(tab)[1] == "Its one red tip is in a bowl of water."
  go_back(tab)
  expect progress(tab)[0] == "Round 8 of 8" and prompt(tab) == verdict
  expect tab.count(css("dialog")) == 0 and tab.is_enabled("See results")
}

test "a tie offers the vessel that's listed first, and none is offered if all are about right"
    with test_tabs {
  set_time_limit(3m)
  if each(true, false) {
    tab = open_results([60, 75, 90, 105, 120, 135, 145])
    expect tab.texts(css(".results button")) == ["Pour 8 more", "Practice the tumbler"]
  } else {
    tab = open_results([100; 7])
    expect readings(tab)[3] == "115%, about right"
    expect tab.texts(css(".results button")) == ["Pour 8 more"]
  }
}

test "a flight has to pass the best total to beat it" {
  expect comparison(Flight { number: 2, shots: seven_shots, earlier_best: 390 })
    == " That beats your best of 390."
  expect comparison(Flight { number: 2, shots: seven_shots, earlier_best: 395 })
    == " Your best is 395."
}

test player_title {
  249 => "The fish are safe from you"
  250 => "You have the eye of a young heron"
  449 => "You have the eye of a young heron"
  450 => "You have the eye of a kingfisher"
  649 => "You have the eye of a kingfisher"
  650 => "You have the eye of an archerfish"
}
