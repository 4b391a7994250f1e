import test_tabs { BrowserTab, css }

import ../playing { open_game, readings, start_over }
import ../rules/shot { Shot }

with test_tabs

// Where an element's two ends are on a gauge's track, as corrections.
fn extent(tab: BrowserTab, gauge: Str, part: Str) -> (F64, F64) {
  track = tab.bounding_box(css("{gauge} .track"))
  box = tab.bounding_box(css("{gauge} {part}"))
  scale = 200.0 / track.width
  (((box.x - track.x) * scale).round(), ((box.x + box.width - track.x) * scale).round())
}

test "each vessel's gauge shows its own marks, until the player starts over" {
  set_time_limit(2m)
  tab = open_game(shots: [
    Shot { shape: :tumbler, miss_mm: 9, correction: 40 },
    Shot { shape: :tank, miss_mm: 9, correction: 150 },
    Shot { shape: :tumbler, miss_mm: 9, correction: 70 },
    Shot { shape: :bowl, miss_mm: 9, correction: 104 },
  ])
  expect readings(tab)
    == ["55%, too little", "150%, too much", "104%, about right", "not yet tried"]
  expect extent(tab, "#gauge-tumbler", ".bar") == (55.0, 100.0)
  expect extent(tab, "#gauge-tank", ".bar") == (100.0, 150.0)
  (left, right) = extent(tab, "#gauge-tumbler", ".dot:last-child")
  expect (left + right) / 2.0 == 70.0 and tab.count(css(".dot")) == 4

  tab.click("Start over")
  tab.click("Cancel")
  expect tab.count(css(".dot")) == 4
  start_over(tab)
  expect readings(tab).all(reading => reading == "not yet tried")
  expect tab.is_visible("Where does the straw really end?")
}
