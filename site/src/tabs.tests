// Several tabs that share one saved score.
import test_tabs { css, wait }

import ./known { coin_in_honey, first_image, first_truth, low_tip, past_truth }
import ./light/camera { middle }
import ./playing {
  CountedSeeds, drain, go_back, is_drawn_at, is_refused, lock_in, mark, open_first_visit, open_game,
  open_other_tab, open_round, open_without_saving, practice, progress, readings, save_elsewhere,
  saved_score, start_over,
}
import ./rules/deal { deal_practice }
import ./ui/seeds { Seeds }

with test_tabs, Seeds = CountedSeeds {}

test "a tab that is left alone moves on when another plays its round" {
  set_time_limit(2m)
  first = open_game()
  second = open_other_tab()
  lock_in(first, first_image)
  wait(50ms)
  expect second.is_visible("Round 2 of 8") and second.has_text(css(".prompt"), "a tank of water")
}

test "two tabs that have both marked the same round get one final mark between them" {
  set_time_limit(2m)
  first = open_game()
  second = open_other_tab()
  mark(first, first_image)
  mark(second, first_truth)
  first.click("Lock in and drain")
  second.press_in(css("#board"), "enter")
  wait(50ms)
  expect readings(second)[0] == "0%, too little" and second.count(css(".dot")) == 1
  expect second.has_text(css(".prompt"), "a tank of water") and second.count(css(".crosshair")) == 0
}

// A tab that's frozen, or in the back/forward cache, doesn't hear what another one saves.
test "a tab that missed another's final mark neither saves nor judges a second one" {
  set_time_limit(2m)
  tab = open_game()
  mark(tab, first_truth)
  played = `{"seed":1,"shots":[{"shape":"tumbler","miss_mm":17,"correction":0}]}`
  tab.store(:local, "scorebook", played, is_heard: false)
  always(
    () => not tab.is_visible("Right on it!") and tab.count(css(".ring")) == 0,
    () => {
      tab.click("Lock in and drain")
      wait(50ms)
    },
  )

  expect saved_score(tab) == played
  expect readings(tab)[0] == "0%, too little" and tab.is_visible("Round 2 of 8")
}

type Failure = a_mark | a_start_over | a_first_mark

test "after any failed save, a tab still moves on with another, and then saves again" {
  set_time_limit(3m)
  failure = each(Failure.a_mark, :a_start_over, :a_first_mark)
  tab = if failure == :a_first_mark { open_first_visit() } else { open_round(1, seed: 77) }
  tab.set_storage_full(true)
  if failure == :a_start_over { start_over(tab) } else { lock_in(tab, low_tip) }
  tab.set_storage_full(false)
  other = open_other_tab()
  lock_in(other, low_tip)
  wait(50ms)
  played = other.count(css(".dot")) + 1
  expect tab.is_visible("Round {played + 1} of 8") and not is_refused(tab)
  lock_in(tab, low_tip)
  wait(50ms)
  expect other.is_visible("Round {played + 2} of 8")
}

test "other tabs don't disturb a game that isn't being saved, and it doesn't disturb them" {
  set_time_limit(3m)
  tab = open_without_saving()
  tab.set_storage_full(false)
  mark(tab, low_tip)
  other = open_other_tab()
  lock_in(other, low_tip)
  wait(50ms)
  expect progress(tab) == ["Round 1 of 8", "0 points"] and is_drawn_at(tab, ".crosshair", low_tip)

  saved = saved_score(tab)
  tab.click("Lock in and drain")
  expect tab.is_visible("Draining…") and saved_score(tab) == saved
  save_elsewhere(other, none)
  expect tab.is_visible("Draining…") and saved_score(tab) is none
}

test "another tab's mark doesn't disturb a drill, and going back moves on with it" {
  set_time_limit(10m)
  tab = open_game(seed: 77)
  mark(tab, low_tip)
  practice(tab)
  mark(tab, middle)
  other = open_other_tab()
  lock_in(other, past_truth)
  wait(50ms)
  other.close()
  expect progress(tab) == ["Practice 1 of 6"] and is_drawn_at(tab, ".crosshair", middle)
  drain(tab)
  expect is_drawn_at(tab, ".ring.truth", deal_practice(coin_in_honey, 1, 0).truth())

  go_back(tab)
  expect progress(tab) == ["Round 2 of 8", "60 points"] and tab.count(css("#marks > *")) == 0
}

test "a drill drains to the end while the saved score is cleared, and going back starts over" {
  set_time_limit(10m)
  tab = open_round(1, seed: 77)
  mark(tab, middle)
  practice(tab)
  lock_in(tab, middle)
  wait(1s)
  save_elsewhere(tab, none)
  expect tab.is_visible("Draining…")
  wait(3s)
  expect tab.value("Pour it back") == "0" and progress(tab) == ["Practice 1 of 6"]

  go_back(tab)
  expect progress(tab) == ["Round 1 of 8", "0 points"] and tab.count(css("#marks > *")) == 0
  expect saved_score(tab) is none
}
