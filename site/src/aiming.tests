// Which image a mark is judged from, in rounds that have several.
import test_tabs { css, wait }

import ./known {
  among_the_three, corrected, high_tip, largest_image, low_tip, middling_image, past_truth,
  puzzle_for, smallest_image, wide_of_cherry,
}
import ./light/camera { Spot }
import ./playing {
  drag_mark, drain, is_drawn_at, mark, next_round, open_game, open_round, point_at, prompt,
  reflection_note, save_elsewhere, saved_score,
}

with test_tabs

test "a mark that is dragged from an image to well past the truth is too much" {
  set_time_limit(2m)
  tab = open_game(seed: 77)
  drag_mark(tab, low_tip, past_truth)
  expect is_drawn_at(tab, ".ring.aiming-from", low_tip)
  drain(tab)
  expect prompt(tab) == ["You corrected too much", "Off by 8 mm, for 60 points."]
  expect is_drawn_at(tab, ".ring.seemed", low_tip)
  expect tab.texts(css(".story")) == [
    "The light bent 14° from water into air. Your eye follows it straight back, so the straw's tip "
      + "seemed 16 mm lower. You allowed for 150% of that.",
  ]
  expect tab.texts(css("#gauge-tumbler .reading")) == ["150%, too much"]
}

test "until an image is chosen, the nearest is ringed and joined to the mark, and judged from" {
  set_time_limit(2m)
  tab = open_game(seed: 77)
  expect tab.count(css("#marks > *")) == 0

  // Dragging over an image doesn't choose it.
  tab.point_at(css("#marks"), 342, 468)
  tab.pointer_down()
  point_at(tab, low_tip)
  tab.point_at(css("#marks"), 342, 378)
  tab.pointer_up()
  expect is_drawn_at(tab, ".ring.aiming-from", low_tip)
  ends = ["x1", "y1", "x2", "y2"].map(
    name => tab.attribute(css(".tether line"), name)?.to_float()?.to_fixed(0) else ""
  )
  expect ends == ["342", "418", "342", "378"]

  mark(tab, past_truth)
  expect is_drawn_at(tab, ".ring.aiming-from", high_tip)
  expect tab.texts(css("#marks text")) == ["Aiming from"]
  drain(tab)
  expect prompt(tab) == ["You corrected too little", "Off by 8 mm, for 60 points."]
  expect tab.texts(css("#gauge-tumbler .reading")) == ["66%, too little"]
  expect tab.texts(css("#marks text")) == ["Seemed here", "Really here"]
}

test "a press on a second image chooses that instead, and the next round starts with none chosen" {
  set_time_limit(2m)
  tab = open_game(seed: 77)
  mark(tab, low_tip)
  mark(tab, high_tip)
  drain(tab)
  expect is_drawn_at(tab, ".ring.seemed", high_tip)
  expect prompt(tab) == ["You corrected too little", "Off by 22 mm, for 0 points."]
  expect tab.texts(css("#gauge-tumbler .reading")) == ["0%, too little"]

  next_round(tab)
  mark(tab, Spot { x: 270, y: 430 })
  expect is_drawn_at(tab, ".ring.aiming-from", smallest_image)
}

test "whichever image a player starts from, they are told how far they went from that one" {
  set_time_limit(3m)
  number = each(0, 1, 4)
  puzzle = puzzle_for(number, seed: 77)
  truth = puzzle.truth()
  tab = open_round(number, seed: 77)
  unplayed = saved_score(tab)
  expect puzzle.images.size > 1
  for image in puzzle.images {
    drag_mark(tab, image, corrected(image, truth, 150))
    tab.click("Lock in and drain")
    expect is_drawn_at(tab, ".ring.seemed", image)
    expect tab.has_text(css(".story"), "You allowed for 150% of that.")
    save_elsewhere(tab, unplayed)
  }
}

test "the button and N go round the images, until the mark is final" {
  set_time_limit(2m)
  tab = open_round(1, seed: 77)
  mark(tab, among_the_three)
  expect is_drawn_at(tab, ".ring.aiming-from", middling_image)
  tab.click("Other image")
  expect is_drawn_at(tab, ".ring.aiming-from", smallest_image)
  for (key, image) in [
    ("n", largest_image),
    ("n", middling_image),
    ("ctrl+n", middling_image),
    ("shift+n", smallest_image),
  ] {
    tab.press(key)
    expect is_drawn_at(tab, ".ring.aiming-from", image)
  }

  tab.press("n")
  drain(tab)
  tab.press("n")
  mark(tab, middling_image)
  expect is_drawn_at(tab, ".ring.seemed", largest_image) and not tab.is_visible("Other image")
  expect prompt(tab) == ["You corrected too much", "Off by 10 mm, for 50 points."]
  expect tab.texts(css("#gauge-tank .reading")) == ["149%, too much"]
}

test "the arrow keys can take the mark onto another image, and the chosen one stays" {
  set_time_limit(2m)
  tab = open_round(1, seed: 77)
  mark(tab, among_the_three)
  tab.click("Other image")
  for key in ["shift+right", "shift+up"] + ["left"].repeat(3) + ["up"].repeat(10) { tab.press(key) }
  expect is_drawn_at(tab, ".crosshair", middling_image)
  expect is_drawn_at(tab, ".ring.aiming-from", smallest_image)
}

test "a round with one image has no ring to aim from, and no other image to choose" {
  set_time_limit(2m)
  tab = open_round(2, seed: 77)
  mark(tab, wide_of_cherry)
  tab.press("n")
  expect tab.count(css("#marks > *")) == 1 and tab.count(css(".crosshair")) == 1
  expect not tab.is_visible("Other image")
}

test "a round that shows a reflection says so, until the mark is final" {
  set_time_limit(2m)
  (number, is_mirrored) = each((0, true), (1, true), (2, false), (3, false))
  tab = open_round(number, seed: 77)
  expect tab.is_visible(reflection_note) == is_mirrored
  mark(tab, among_the_three)
  expect tab.is_visible(reflection_note) == is_mirrored
  tab.click("Lock in and drain")
  expect not tab.is_visible(reflection_note)
}

test "a coin that the rim crosses is one image, with one verdict" {
  set_time_limit(2m)
  (low_coin, crossed_coin) = (Spot { x: 286, y: 382 }, Spot { x: 286, y: 289 })
  (presses, image, headline, percent) = each(
    (1, crossed_coin, "You corrected too little", 84),
    (2, low_coin, "You corrected too much", 117),
  )
  tab = open_round(1, seed: 9)
  mark(tab, low_coin)
  mark(tab, Spot { x: 291, y: 329 })
  for _ in 0..presses { tab.click("Other image") }
  expect is_drawn_at(tab, ".ring.aiming-from", image)
  drain(tab)
  expect prompt(tab) == [headline, "Off by 4 mm, for 80 points."]
  expect tab.has_text(css(".story"), "You allowed for {percent}% of that.")
}

// In the eighth round of seed 12, the tip that's seen through the water touches the one through the
// syrup.
const upper_tip = Spot { x: 389, y: 397 }
const lower_tip = Spot { x: 396, y: 420 }

test "a mark on one of two tips that touch is judged from that tip, and its light is explained" {
  set_time_limit(2m)
  tab = open_round(7, seed: 12)
  mark(tab, upper_tip)
  expect is_drawn_at(tab, ".ring.aiming-from", upper_tip) and tab.is_visible("Other image")
  drain(tab)
  expect prompt(tab) == ["You corrected too little", "Off by 17 mm, for 15 points."]
  expect tab.has_text(css(".story"), "8° from blue syrup into water, then 16° from water into air.")
  expect tab.has_text(css(".story"), "You allowed for none of that.")
}

test "the button goes back and forth between two tips that touch" {
  set_time_limit(2m)
  (presses, image, headline, percent) = each(
    (0, upper_tip, "You corrected too little", 79),
    (1, lower_tip, "Nicely corrected", 85),
    (2, upper_tip, "You corrected too little", 79),
  )
  tab = open_round(7, seed: 12)
  mark(tab, upper_tip)
  mark(tab, Spot { x: 354, y: 398 })
  for _ in 0..presses { tab.click("Other image") }
  expect is_drawn_at(tab, ".ring.aiming-from", image)
  drain(tab)
  expect prompt(tab) == [headline, "Off by 4 mm, for 80 points."]
  expect tab.has_text(css(".story"), "You allowed for {percent}% of that.")
}
