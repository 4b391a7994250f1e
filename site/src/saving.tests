// The saved score: reloading, starting over, losing it, and failing to save it.
import test_tabs { BrowserTab, css, open_blank_tab, wait }

import ./known { first_image, first_truth, low_tip, past_truth, puzzle_for, right_of_middle }
import ./playing {
  drain, go_back, is_drawn_at, is_refused, lock_in, mark, next_round, no_marks, open_first_visit,
  open_game, open_other_tab, open_round, open_without_saving, play_without_saving, practice,
  progress, prompt, readings, reload, reveal_scene, save_elsewhere, saved_score, start_over,
  try_to_reveal,
}
import ./rules/shot { Shot }

with test_tabs

test "a first visit, or one with a damaged score, opens on a straw" {
  set_time_limit(2m)
  tab = open_blank_tab()
  if each(false, true) { tab.store(:local, "scorebook", `{"seed":1,"shots":[7]}`) }
  tab.visit("/")
  wait(50ms)
  expect tab.is_visible("Where does the straw really end?") and tab.is_visible("0 points")
}

test "reloading in the middle of draining keeps the mark, and gives no second try" {
  set_time_limit(2m)
  tab = open_game()
  lock_in(tab, first_image)
  wait(1s)
  expect readings(tab)[0] == "not yet tried"
  reload(tab)
  expect readings(tab)[0] == "0%, too little"
  expect tab.has_text(css(".prompt"), "a tank of water")
}

test "starting over in the middle of draining gives a clean first round" {
  set_time_limit(2m)
  tab = open_game(shots: [Shot { shape: :tumbler, miss_mm: 9, correction: 40 }])
  lock_in(tab, first_image)
  start_over(tab)
  wait(4s)
  expect tab.is_visible("Where does the straw really end?")
  expect tab.count(css(".dot")) == 0 and tab.count(css("#marks > *")) == 0
}

test "clearing the browser's data doesn't bring back a round that has had its final mark" {
  set_time_limit(2m)
  tab = open_first_visit()
  played = reveal_scene(tab, first_image)
  save_elsewhere(tab, none)
  expect reveal_scene(tab, first_image) != played
}

type Loss = cleared | started_over

test "however the score is lost, and however often, no scene takes a second final mark" {
  set_time_limit(2m)
  tab = open_first_visit()
  var played = Set.of([reveal_scene(tab, first_image)])
  for loss in each(
    [Loss.cleared, :cleared, :cleared],
    [Loss.started_over, :started_over, :cleared],
  ) {
    match loss {
      :cleared => save_elsewhere(tab, none)
      :started_over => {
        wait(4s)
        start_over(tab)
      }
    }

    scene = reveal_scene(tab, first_image)
    expect not played.has(scene)
    played.add(scene)
  }
}

test "a first visit keeps its score from round to round, even if nothing can be saved" {
  set_time_limit(2m)
  tab = open_first_visit()
  tab.set_storage_full(true)
  _ = reveal_scene(tab, first_image)
  wait(4s)
  expect tab.is_visible("Your changes couldn't be saved on this device.")
  next_round(tab)
  _ = reveal_scene(tab, first_image)
  expect tab.is_visible("Round 2 of 8") and tab.count(css(".dot")) == 1
}

fn gives_nothing_away(tab: BrowserTab) -> Bool {
  tab.is_visible("Where does the straw really end?")
    and progress(tab) == ["Round 1 of 8", "0 points"]
    and tab.count(css(".ring.seemed, .ring.truth, .dot, .legend .path, .level")) == 0
}

test "a mark that can't be saved isn't final, until there's room for it" {
  set_time_limit(2m)
  tab = open_game(seed: 77)
  tab.set_storage_full(true)
  for is_reloaded in [false, true] {
    if is_reloaded { reload(tab) }
    mark(tab, low_tip)
    always(() => gives_nothing_away(tab), () => drain(tab))
    expect tab.has_text(css(".stage [role=alert]"), "couldn't be saved")
    expect is_drawn_at(tab, ".crosshair", low_tip) and saved_score(tab) == no_marks(77)
  }

  tab.set_storage_full(false)
  drain(tab)
  expect prompt(tab) == ["You corrected too little", "Off by 16 mm, for 20 points."]
  expect tab.count(css(".stage [role=alert]")) == 0
  reload(tab)
  expect progress(tab) == ["Round 2 of 8", "20 points"]
}

test "a refused mark keeps its image, and can still be moved" {
  set_time_limit(2m)
  tab = open_game(seed: 77)
  tab.set_storage_full(true)
  lock_in(tab, low_tip)
  expect is_refused(tab)
  mark(tab, past_truth)
  tab.set_storage_full(false)
  tab.press("enter")
  expect saved_score(tab)
    == `{"seed":77,"shots":[{"shape":"tumbler","miss_mm":8,"correction":150}]}`
}

test "a mark is refused after a start over that couldn't be saved, until both can be" {
  set_time_limit(2m)
  tab = open_round(1, seed: 77)
  tab.set_storage_full(true)
  start_over(tab)
  lock_in(tab, low_tip)
  expect is_refused(tab)
  tab.set_storage_full(false)
  lock_in(tab, low_tip)
  reload(tab)
  expect tab.is_visible("Round 2 of 8") and tab.count(css(".dot")) == 1
  expect saved_score(tab)?.contains(`"seed":77,`) == false
}

// Plays a round whose seed the test can't know, and returns the points that its verdict gives.
fn play(tab: BrowserTab) -> Int {
  mark(tab, first_truth)
  drain(tab)
  prompt(tab)[1].words().list()[5].to_int() else panic("the verdict gives the points")
}

test "playing without saving keeps a score of its own, even once there's room, until a reload" {
  set_time_limit(3m)
  tab = open_without_saving()
  expect progress(tab) == ["Round 1 of 8", "0 points"] and tab.is_visible("Not saved")
  expect tab.count(css("#marks > *, .stage [role=alert]")) == 0

  first = play(tab)
  expect not is_drawn_at(tab, ".ring.truth", puzzle_for(0, seed: 77).truth())
  tab.set_storage_full(false)
  next_round(tab)
  second = play(tab)
  expect progress(tab) == ["Round 2 of 8", "{first + second} points"]
  expect tab.count(css(".dot")) == 2 and tab.count(css(".pips span")) == 2
  expect tab.is_visible("Not saved")
  expect saved_score(tab) == no_marks(77)

  start_over(tab)
  expect progress(tab) == ["Round 1 of 8", "0 points"] and tab.is_visible("Not saved")
  expect saved_score(tab) == no_marks(77)

  reload(tab)
  mark(tab, low_tip.moved(5, 5))
  expect is_drawn_at(tab, ".ring.aiming-from", low_tip) and not tab.is_visible("Not saved")
}

test "playing without saving takes the keys at once, and starting over says what it would clear" {
  set_time_limit(3m)
  tab = open_without_saving()
  tab.press("right")
  expect is_drawn_at(tab, ".crosshair", right_of_middle)
  drain(tab)
  tab.click("Start over")
  expect tab.is_visible(
    "This clears the marks and points that aren't saved. Your saved score stays as it is."
  )
}

type Step = lock_in | fill_up | make_room | reload | new_tab | start_over | clear_data

test "whichever save fails, and whatever the player does next, no scene is revealed twice" {
  set_time_limit(5m)
  opening: List<Step> = each(
    [:fill_up],
    [:fill_up, :start_over],
    [:start_over, :fill_up],
    [:clear_data, :fill_up],
    [:clear_data, :lock_in, :reload, :fill_up],
  )
  ending: List<Step> = each(
    [:lock_in, :reload, :lock_in, :make_room, :reload, :lock_in],
    [:lock_in, :make_room, :new_tab, :lock_in],
  )
  var tab = open_round(1, seed: 77)
  var revealed = List<Text>()
  for step in opening + ending {
    match step {
      :lock_in => if try_to_reveal(tab, low_tip) is some(scene) { revealed.push(scene) }
      :fill_up => tab.set_storage_full(true)
      :make_room => tab.set_storage_full(false)
      :reload => reload(tab)
      :new_tab => tab = open_other_tab()
      :clear_data => save_elsewhere(tab, none)
      :start_over => start_over(tab)
    }

    wait(50ms)
  }

  expect not revealed.is_empty() and Set.of(revealed).size == revealed.size
}

test "drills go on with storage full, and going back returns the refused mark, or the unsaved game" {
  set_time_limit(5m)
  tab = open_game(seed: 77)
  tab.set_storage_full(true)
  lock_in(tab, low_tip)
  practice(tab)
  mark(tab, low_tip)
  always(() => not tab.has_text(css("body"), "be saved"), () => drain(tab))
  expect tab.is_enabled("Next scene")
  go_back(tab)
  expect is_refused(tab) and gives_nothing_away(tab) and is_drawn_at(tab, ".crosshair", low_tip)

  play_without_saving(tab)
  points = play(tab)
  verdict = prompt(tab)
  practice(tab)
  mark(tab, low_tip)
  drain(tab)
  go_back(tab)
  expect prompt(tab) == verdict and tab.is_visible("Not saved") and tab.count(css(".dot")) == 1
  expect progress(tab) == ["Round 1 of 8", "{points} points"]
}

test "a reload ends a drill, whether or not the game is being saved" {
  set_time_limit(3m)
  tab = if each(false, true) { open_without_saving() } else { open_game(seed: 77) }
  practice(tab)
  lock_in(tab, low_tip)
  reload(tab)
  mark(tab, low_tip.moved(5, 5))
  expect gives_nothing_away(tab) and is_drawn_at(tab, ".ring.aiming-from", low_tip)
  expect saved_score(tab) == no_marks(77)
}
