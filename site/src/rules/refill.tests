import ../known { coin_in_honey }
import ../light/samples { coin_in_tank }
import ../light/vessel { Layer }
import ./choice { Choice }
import ./deal { deal_practice }
import ./images { find_sightings }

test "a refill keeps the level, and water over a syrup takes the upper half" {
  var scene = coin_in_tank()
  scene.vessel.layers = [Layer { liquid: :rose, top: 4 }, Layer { liquid: :water, top: 8 }]
  expect refilled(scene, :mint).vessel.layers == [Layer { liquid: :mint, top: 8 }]
  expect refilled(refilled(scene, :mint), :water_on_honey).vessel.layers
    == [Layer { liquid: :honey, top: 4 }, Layer { liquid: :water, top: 8 }]
}

test "a dealt scene comes back exactly, after a refill with anything else" {
  set_time_limit(2m)
  drink = Drink.all[each(0..9)]
  scene = deal_practice(Choice { shape: :bowl, thing: :marble, drink }, 1, 0).scene
  expect fit_drinks(scene).has(drink)
  for other in Drink.all { expect refilled(refilled(scene, other), drink) == scene }
}

test "a liquid that would hide the cherry altogether isn't fit" {
  set_time_limit(2m)
  scene = deal_practice(Choice { shape: :tumbler, thing: :cherry, drink: :water }, 2, 5).scene
  expect find_sightings(refilled(scene, :water_on_honey)).is_empty()
  expect not fit_drinks(scene).has(:water_on_honey)
}

// In the first scene, water leaves an image under 14 mm from the truth. So does water over blue
// syrup, and water over the other two shows the coin where it really is.
test "a liquid that would leave nothing to correct isn't fit, and some scenes take all nine" {
  set_time_limit(2m)
  expect fit_drinks(deal_practice(coin_in_honey, 1, 0).scene)
    == [:mint, :curacao, :rose, :honey, :water_on_mint]
  expect fit_drinks(deal_practice(coin_in_honey, 1, 3).scene) == Drink.all
}

// In water over mint cordial, the fifth scene shows two coins that touch. One is 9 mm from the
// truth.
test "a refill is checked against each of two images that touch" {
  set_time_limit(2m)
  scene = deal_practice(coin_in_honey, 1, 4).scene
  expect fit_drinks(scene) == [:mint, :curacao, :rose, :honey]
}
