import test_tabs { BrowserTab, css, open_tab, wait }

import ../known { first_image, first_truth }
import ../playing {
  lock_in, mark, next_round, open_first_visit, open_game, open_other_tab, readings, reload,
  reveal_scene, save_elsewhere, saved_score, start_over,
}
import ../rules/shot { Shot }

with test_tabs

// Where an element's two ends are on a gauge's track, as corrections.
fn extent(tab: BrowserTab, gauge: Str, part: Str) -> (F64, F64) {
  track = tab.bounding_box(css("{gauge} .track"))
  box = tab.bounding_box(css("{gauge} {part}"))
  scale = 200.0 / track.width
  (((box.x - track.x) * scale).round(), ((box.x + box.width - track.x) * scale).round())
}

test "each vessel's gauge shows its own marks, until the player starts over" {
  set_time_limit(2m)
  tab = open_game(shots: [
    Shot { shape: :tumbler, miss_mm: 9, correction: 40 },
    Shot { shape: :tank, miss_mm: 9, correction: 150 },
    Shot { shape: :tumbler, miss_mm: 9, correction: 70 },
    Shot { shape: :bowl, miss_mm: 9, correction: 104 },
  ])
  expect readings(tab)
    == ["55%, too little", "150%, too much", "104%, about right", "not yet tried"]
  expect extent(tab, "#gauge-tumbler", ".bar") == (55.0, 100.0)
  expect extent(tab, "#gauge-tank", ".bar") == (100.0, 150.0)
  (left, right) = extent(tab, "#gauge-tumbler", ".dot:last-child")
  expect (left + right) / 2.0 == 70.0 and tab.count(css(".dot")) == 4

  tab.click("Start over")
  tab.click("Cancel")
  expect tab.count(css(".dot")) == 4
  start_over(tab)
  expect readings(tab).all(reading => reading == "not yet tried")
  expect tab.is_visible("Where does the straw really end?")
}

test "reloading in the middle of draining keeps the mark, and gives no second try" {
  set_time_limit(2m)
  tab = open_game()
  lock_in(tab, first_image)
  wait(1s)
  expect readings(tab)[0] == "not yet tried"
  reload(tab)
  expect readings(tab)[0] == "0%, too little"
  expect tab.has_text(css(".prompt"), "a tank of water")
}

test "two tabs that have both marked the same round get one final mark between them" {
  set_time_limit(2m)
  first = open_game()
  second = open_other_tab()
  mark(first, first_image)
  mark(second, first_truth)
  first.click("Lock in and drain")
  second.press_in(css("#board"), "enter")
  wait(50ms)
  expect readings(second)[0] == "0%, too little" and second.count(css(".dot")) == 1
  expect second.has_text(css(".prompt"), "a tank of water") and second.count(css(".crosshair")) == 0
}

test "starting over in the middle of draining gives a clean first round" {
  set_time_limit(2m)
  tab = open_game(shots: [Shot { shape: :tumbler, miss_mm: 9, correction: 40 }])
  lock_in(tab, first_image)
  start_over(tab)
  wait(4s)
  expect tab.is_visible("Where does the straw really end?")
  expect tab.count(css(".dot")) == 0 and tab.count(css("#marks > *")) == 0
}

test "a tab that is left alone moves on when another plays its round" {
  set_time_limit(2m)
  first = open_game()
  second = open_other_tab()
  lock_in(first, first_image)
  wait(50ms)
  expect second.is_visible("Round 2 of 8") and second.has_text(css(".prompt"), "a tank of water")
}

// A tab that's frozen, or in the back/forward cache, doesn't hear what another one saves.
test "a tab that missed another's final mark neither saves nor judges a second one" {
  set_time_limit(2m)
  tab = open_game()
  mark(tab, first_truth)
  played = `{"seed":1,"shots":[{"shape":"tumbler","miss_mm":17,"correction":0}]}`
  tab.store(:local, "scorebook", played, is_heard: false)
  always(
    () => not tab.is_visible("Right on it!") and tab.count(css(".ring")) == 0,
    () => {
      tab.click("Lock in and drain")
      wait(50ms)
    },
  )

  expect saved_score(tab) == played
  expect readings(tab)[0] == "0%, too little" and tab.is_visible("Round 2 of 8")
}

test "clearing the browser's data doesn't bring back a round that has had its final mark" {
  set_time_limit(2m)
  tab = open_first_visit()
  played = reveal_scene(tab, first_image)
  save_elsewhere(tab, none)
  expect reveal_scene(tab, first_image) != played
}

test "a first visit keeps its score from round to round, even if nothing can be saved" {
  set_time_limit(2m)
  tab = open_first_visit()
  tab.set_storage_full(true)
  _ = reveal_scene(tab, first_image)
  wait(4s)
  expect tab.is_visible("Your changes couldn't be saved on this device.")
  next_round(tab)
  _ = reveal_scene(tab, first_image)
  expect tab.is_visible("Round 2 of 8") and tab.count(css(".dot")) == 1
}

type Loss = cleared | started_over

test "however the score is lost, and however often, no scene takes a second final mark" {
  set_time_limit(2m)
  tab = open_first_visit()
  var played = Set.of([reveal_scene(tab, first_image)])
  for loss in each(
    [Loss.cleared, :cleared, :cleared],
    [Loss.started_over, :started_over, :cleared],
  ) {
    match loss {
      :cleared => save_elsewhere(tab, none)
      :started_over => {
        wait(4s)
        start_over(tab)
      }
    }

    scene = reveal_scene(tab, first_image)
    expect not played.has(scene)
    played.add(scene)
  }
}
