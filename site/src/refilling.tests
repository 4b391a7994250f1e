// Trying a drill's scene in another liquid.
import test_tabs { BrowserTab, css, wait }

import ./diagram/projection { Projection, Vantage, diagram_width }
import ./known {
  above_fourth_coin, coin_in_honey, fourth_coin, near_first_coin, top_image_in_water,
}
import ./light/camera { Spot, middle }
import ./light/space { up }
import ./playing {
  CountedSeeds, drain, end_of_way, is_drawn_at, mark, next_scene, nine_liquids, open_game, practice,
  progress, prompt, refill_menu, refill_with, reflection_note,
}
import ./rules/choice { Drink }
import ./rules/deal { deal_practice }
import ./rules/puzzle { Puzzle }
import ./rules/refill { refilled }
import ./ui/picture { check_sharp_picture }
import ./ui/seeds { Seeds }

with test_tabs, Seeds = CountedSeeds {}

fn offered(tab: BrowserTab) -> Text { tab.texts(css("#refill option:enabled")).join(", ") }

test "a scene that's refilled before it's marked is judged in that liquid, and the next isn't" {
  set_time_limit(10m)
  tab = open_game(seed: 77)
  practice(tab)
  expect tab.value(refill_menu) == "honey"
  refill_with(tab, "mint cordial")
  expect prompt(tab)[1] == "One coin lies in a tank of mint cordial."
    and tab.value(refill_menu) == "mint"
  expect progress(tab) == ["Practice 1 of 6"] and tab.count(css("#marks > *")) == 0
  expect tab.has_text(css(".story"), "1.38 times slower in mint cordial")

  mark(tab, near_first_coin)
  expect is_drawn_at(tab, ".aiming-from", Spot { x: 273, y: 392 })
  tab.click("Lock in and drain")
  expect not tab.is_visible(refill_menu)
  wait(4s)
  expect prompt(tab)[1] == "Off by 5 mm." and not tab.is_visible(refill_menu)
  expect is_drawn_at(tab, ".ring.truth", Spot { x: 291, y: 366 })
  expect tab.has_text(css(".story"), "from mint cordial into air")
  expect tab.has_text(css(".story"), "You allowed for 65% of that.")

  next_scene(tab)
  expect prompt(tab)[1] == "One coin lies in a tank of honey." and tab.value(refill_menu) == "honey"
  expect offered(tab) == "blue syrup, rose syrup, honey, water over blue syrup"
}

test "the menu lists all nine liquids, and grays out those that would make this scene unfair" {
  set_time_limit(10m)
  tab = open_game(seed: 77)
  practice(tab)
  expect tab.texts(css("#refill option")).join(", ") == nine_liquids
  expect offered(tab) == "mint cordial, blue syrup, rose syrup, honey, water over mint cordial"
  expect tab.is_visible("A grayed liquid would make this scene unfair.")

  // The first liquid that the keys can reach is the first that's fit.
  tab.press_in(refill_menu, "home")
  expect prompt(tab)[1] == "One coin lies in a tank of mint cordial."
  expect offered(tab) == "mint cordial, blue syrup, rose syrup, honey, water over mint cordial"

  // A new drill's menu owes nothing to the old one's.
  practice(tab, shape: :tumbler, thing: "cherry", liquid: "water")
  expect tab.value(refill_menu) == "water" and offered(tab).starts_with("water, ")
}

fn open_fourth_scene() -> BrowserTab {
  tab = open_game(seed: 77)
  practice(tab)
  for _ in 0..3 {
    mark(tab, middle)
    drain(tab)
    next_scene(tab)
  }

  tab
}

fn fourth_in(drink: Drink) -> Puzzle {
  Puzzle.of(refilled(deal_practice(coin_in_honey, 1, 3).scene, drink))
    else panic("all nine are fit")
}

test "a mark is judged and explained in the last refill, and that's what is poured back" {
  set_time_limit(20m)
  (liquids, drink, headline, shift, percent) = each(
    (List<Text>(), Drink.honey, "Nicely corrected", 30, 86),
    (["water"], :water, "You corrected too little", 25, 83),
    (["water", "honey"], :honey, "Nicely corrected", 30, 86),
  )
  tab = open_fourth_scene()
  mark(tab, above_fourth_coin)

  // No time passes between the last pick and locking in.
  for liquid in liquids { tab.type(refill_menu, liquid) }
  drain(tab)
  expect prompt(tab) == [headline, "Off by 4 mm."] and is_drawn_at(tab, ".ring.truth", fourth_coin)
  expect tab.has_text(css(".story"), "from {drink.name} into air")
  expect tab.has_text(css(".story"), "seemed {shift} mm higher. You allowed for {percent}% of")

  tab.type("Pour it back", "100")
  wait(200ms)
  check_sharp_picture(tab, fourth_in(drink), 1)
}

test "a refill keeps the mark and a hint, and drops the chosen image unless nothing changed" {
  set_time_limit(20m)
  side_image = Spot { x: 501, y: 433 }
  tab = open_fourth_scene()
  mark(tab, side_image)
  mark(tab, above_fourth_coin)
  refill_with(tab, "honey")
  expect is_drawn_at(tab, ".aiming-from", side_image) and not tab.is_visible(reflection_note)

  tab.click(refill_menu)
  refill_with(tab, "water")
  expect is_drawn_at(tab, ".crosshair", above_fourth_coin)
    and is_drawn_at(tab, ".aiming-from", top_image_in_water)
  expect tab.is_visible(reflection_note) and tab.count(css(".way, .ring.seemed, .ring.truth")) == 0
  tab.press("n")
  expect is_drawn_at(tab, ".aiming-from", Spot { x: 490, y: 426 })

  refill_with(tab, "honey")
  tab.press("h")
  expect end_of_way(tab, 1) == Spot { x: 435, y: 321 } and not tab.is_visible(reflection_note)
  refill_with(tab, "water")
  end = end_of_way(tab, 2)
  expect end_of_way(tab, 1) == top_image_in_water
  expect (top_image_in_water.distance_to(fourth_coin) + fourth_coin.distance_to(end)).is_near(
    top_image_in_water.distance_to(end),
    0.01,
  )

  mark(tab, fourth_coin)
  drain(tab)
  expect prompt(tab)[1] == "Off by 0 mm, with a hint."
}

// What the diagram shows in the fourth scene's tank, at shares of the height that it was filled to.
fn liquids_drawn(tab: BrowserTab, shares: [F64]) -> Text {
  scene = deal_practice(coin_in_honey, 1, 3).scene
  scale = tab.bounding_box(css("#diagram")).width / diagram_width
  names = shares.map(share => {
    place = up * (scene.vessel.layers[0].top * share)
    point = Projection.of(scene, Vantage {}).point(place) * scale
    color = tab.color_at(css("#diagram"), point.x, point.y)
    if color.a == 0 { "air" } else if color.r > color.b { "honey" } else { "water" }
  })

  names.join(" ")
}

test "water over honey comes up to the same level, in the picture and in the diagram" {
  set_time_limit(20m)
  shares = [0.15, 0.46, 0.54, 0.96, 1.04]
  tab = open_fourth_scene()
  wait(2s)
  expect liquids_drawn(tab, shares) == "honey honey honey honey air"
  expect tab.is_visible("Only the liquid changes.")
  refill_with(tab, "water over honey")
  wait(200ms)
  expect liquids_drawn(tab, shares) == "honey honey water water air"
  check_sharp_picture(tab, fourth_in(:water_on_honey), 1)

  mark(tab, Spot { x: 425, y: 385 })
  var ringed = Set<Text?>()
  expect is_drawn_at(tab, ".aiming-from", Spot { x: 387, y: 398 })
  for _ in 0..4 {
    tab.click("Other image")
    ringed.add(tab.attribute(css(".aiming-from"), "transform"))
  }

  expect ringed.size == 4 and is_drawn_at(tab, ".aiming-from", Spot { x: 387, y: 398 })
}
