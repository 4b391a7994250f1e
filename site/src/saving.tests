// What happens when the score can't be saved.
import test_tabs { BrowserTab, css, open_tab, wait }

import ./known { first_truth, low_tip, past_truth, puzzle_for }
import ./light/camera { Spot }
import ./playing {
  drain, go_back, is_drawn_at, is_refused, lock_in, mark, next_round, no_marks, open_first_visit,
  open_game, open_other_tab, open_round, play_without_saving, practice, progress, prompt, reload,
  reveal_scene, save_elsewhere, saved_score, start_over, try_to_reveal,
}

with test_tabs

fn gives_nothing_away(tab: BrowserTab) -> Bool {
  tab.is_visible("Where does the straw really end?")
    and progress(tab) == ["Round 1 of 8", "0 points"]
    and tab.count(css(".ring.seemed, .ring.truth, .dot, .legend .path, .level")) == 0
}

test "a mark that can't be saved isn't final, until there's room for it" {
  set_time_limit(2m)
  tab = open_game(seed: 77)
  tab.set_storage_full(true)
  for is_reloaded in [false, true] {
    if is_reloaded { reload(tab) }
    mark(tab, low_tip)
    always(() => gives_nothing_away(tab), () => drain(tab))
    expect tab.has_text(css(".stage [role=alert]"), "couldn't be saved")
    expect is_drawn_at(tab, ".crosshair", low_tip) and saved_score(tab) == no_marks(77)
  }

  tab.set_storage_full(false)
  drain(tab)
  expect prompt(tab) == ["You corrected too little", "Off by 16 mm, for 20 points."]
  expect tab.count(css(".stage [role=alert]")) == 0
  reload(tab)
  expect progress(tab) == ["Round 2 of 8", "20 points"]
}

test "a refused mark keeps its image, and can still be moved" {
  set_time_limit(2m)
  tab = open_game(seed: 77)
  tab.set_storage_full(true)
  lock_in(tab, low_tip)
  expect is_refused(tab)
  mark(tab, past_truth)
  tab.set_storage_full(false)
  tab.press("enter")
  expect saved_score(tab)
    == `{"seed":77,"shots":[{"shape":"tumbler","miss_mm":8,"correction":150}]}`
}

test "a mark is refused after a start over that couldn't be saved, until both can be" {
  set_time_limit(2m)
  tab = open_round(1, seed: 77)
  tab.set_storage_full(true)
  start_over(tab)
  lock_in(tab, low_tip)
  expect is_refused(tab)
  tab.set_storage_full(false)
  lock_in(tab, low_tip)
  reload(tab)
  expect tab.is_visible("Round 2 of 8") and tab.count(css(".dot")) == 1
  expect saved_score(tab)?.contains(`"seed":77,`) == false
}

type Failure = a_mark | a_start_over | a_first_mark

test "after any failed save, a tab still moves on with another, and then saves again" {
  set_time_limit(3m)
  failure = each(Failure.a_mark, :a_start_over, :a_first_mark)
  tab = if failure == :a_first_mark { open_first_visit() } else { open_round(1, seed: 77) }
  tab.set_storage_full(true)
  if failure == :a_start_over { start_over(tab) } else { lock_in(tab, low_tip) }
  tab.set_storage_full(false)
  other = open_other_tab()
  lock_in(other, low_tip)
  wait(50ms)
  played = other.count(css(".dot")) + 1
  expect tab.is_visible("Round {played + 1} of 8") and not is_refused(tab)
  lock_in(tab, low_tip)
  wait(50ms)
  expect other.is_visible("Round {played + 2} of 8")
}

fn open_without_saving() -> BrowserTab {
  tab = open_game(seed: 77)
  tab.set_storage_full(true)
  lock_in(tab, low_tip)
  expect not tab.is_visible("Not saved")
  play_without_saving(tab)
  tab
}

// Plays a round whose seed the test can't know, and returns the points that its verdict gives.
fn play(tab: BrowserTab) -> Int {
  mark(tab, first_truth)
  drain(tab)
  prompt(tab)[1].words().list()[5].to_int() else panic("the verdict gives the points")
}

test "playing without saving keeps a score of its own, even once there's room, until a reload" {
  set_time_limit(3m)
  tab = open_without_saving()
  expect progress(tab) == ["Round 1 of 8", "0 points"] and tab.is_visible("Not saved")
  expect tab.count(css("#marks > *, .stage [role=alert]")) == 0

  first = play(tab)
  expect not is_drawn_at(tab, ".ring.truth", puzzle_for(0, seed: 77).truth())
  tab.set_storage_full(false)
  next_round(tab)
  second = play(tab)
  expect progress(tab) == ["Round 2 of 8", "{first + second} points"]
  expect tab.count(css(".dot")) == 2 and tab.count(css(".pips span")) == 2
  expect tab.is_visible("Not saved")
  expect saved_score(tab) == no_marks(77)

  start_over(tab)
  expect progress(tab) == ["Round 1 of 8", "0 points"] and tab.is_visible("Not saved")
  expect saved_score(tab) == no_marks(77)

  reload(tab)
  mark(tab, low_tip.moved(5, 5))
  expect is_drawn_at(tab, ".ring.aiming-from", low_tip) and not tab.is_visible("Not saved")
}

test "other tabs don't disturb a game that isn't being saved, and it doesn't disturb them" {
  set_time_limit(3m)
  tab = open_without_saving()
  tab.set_storage_full(false)
  mark(tab, low_tip)
  other = open_other_tab()
  lock_in(other, low_tip)
  wait(50ms)
  expect progress(tab) == ["Round 1 of 8", "0 points"] and is_drawn_at(tab, ".crosshair", low_tip)

  saved = saved_score(tab)
  tab.click("Lock in and drain")
  expect tab.is_visible("Draining…") and saved_score(tab) == saved
  save_elsewhere(other, none)
  expect tab.is_visible("Draining…") and saved_score(tab) is none
}

type Step = lock_in | fill_up | make_room | reload | new_tab | start_over | clear_data

test "whichever save fails, and whatever the player does next, no scene is revealed twice" {
  set_time_limit(5m)
  opening: List<Step> = each(
    [:fill_up],
    [:fill_up, :start_over],
    [:start_over, :fill_up],
    [:clear_data, :fill_up],
    [:clear_data, :lock_in, :reload, :fill_up],
  )
  ending: List<Step> = each(
    [:lock_in, :reload, :lock_in, :make_room, :reload, :lock_in],
    [:lock_in, :make_room, :new_tab, :lock_in],
  )
  var tab = open_round(1, seed: 77)
  var revealed = List<Text>()
  for step in opening + ending {
    match step {
      :lock_in => if try_to_reveal(tab, low_tip) is some(scene) { revealed.push(scene) }
      :fill_up => tab.set_storage_full(true)
      :make_room => tab.set_storage_full(false)
      :reload => reload(tab)
      :new_tab => tab = open_other_tab()
      :clear_data => save_elsewhere(tab, none)
      :start_over => start_over(tab)
    }

    wait(50ms)
  }

  expect not revealed.is_empty() and Set.of(revealed).size == revealed.size
}

test "drills go on with storage full, and going back returns the refused mark, or the unsaved game" {
  set_time_limit(5m)
  tab = open_game(seed: 77)
  tab.set_storage_full(true)
  lock_in(tab, low_tip)
  practice(tab)
  mark(tab, low_tip)
  always(() => not tab.has_text(css("body"), "be saved"), () => drain(tab))
  expect tab.is_enabled("Next scene")
  go_back(tab)
  expect is_refused(tab) and gives_nothing_away(tab) and is_drawn_at(tab, ".crosshair", low_tip)

  play_without_saving(tab)
  points = play(tab)
  verdict = prompt(tab)
  practice(tab)
  mark(tab, low_tip)
  drain(tab)
  go_back(tab)
  expect prompt(tab) == verdict and tab.is_visible("Not saved") and tab.count(css(".dot")) == 1
  expect progress(tab) == ["Round 1 of 8", "{points} points"]
}

test "a reload ends a drill, whether or not the game is being saved" {
  set_time_limit(3m)
  tab = if each(false, true) { open_without_saving() } else { open_game(seed: 77) }
  practice(tab)
  lock_in(tab, low_tip)
  reload(tab)
  mark(tab, low_tip.moved(5, 5))
  expect gives_nothing_away(tab) and is_drawn_at(tab, ".ring.aiming-from", low_tip)
  expect saved_score(tab) == no_marks(77)
}

test "the same choice gives new scenes each time, even after a reload" {
  set_time_limit(3m)
  tab = open_game(seed: 77)
  var scenes = Set<Text>()
  for _ in 0..2 {
    practice(tab)
    scenes.add(reveal_scene(tab, low_tip))
    reload(tab)
  }

  expect scenes.size == 2
}
