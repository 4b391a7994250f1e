import ../light/optics { light_at }
import ../light/space { Ray }
import ../light/world { World }
import ./choice { Drink, is_offered }
import ./images { find_images, find_sightings }

test "a ticket always gives the same puzzle, and another ticket gives another" {
  puzzle = deal(Ticket { seed: 5, number: 0 })
  expect deal(Ticket { seed: 5, number: 0 }) == puzzle
  expect deal(Ticket { seed: 6, number: 0 }) != puzzle
  expect deal(Ticket { seed: 5, number: 8 }) != puzzle
}

test "a flight has each shape twice" {
  expect courses.size == flight_size
  expect Shape.all.all(shape => courses.count(course => course.shape == shape) == 2)
}

test "any seed's flight opens with water, and ends with water lying on syrup" (seed: Int) {
  set_time_limit(2m)
  place = each(0, 1, 6, 7)
  liquids = deal(Ticket { seed, number: place }).scene.vessel.layers.map(layer => layer.liquid)
  expect if place < 2 {
    liquids == [:water]
  } else {
    liquids is [syrup, :water] and syrup != :water
  }
}

test "every liquid and every thing gets its turn" {
  set_time_limit(2m)
  scenes = List.filled_by(48, number => deal(Ticket { seed: 77, number }).scene)
  for liquid in Liquid.all {
    expect scenes.any(scene => scene.vessel.layers.map(layer => layer.liquid) == [liquid])
  }

  expect Thing.all.all(thing => scenes.any(scene => scene.target.thing == thing))
}

test "every dealt target is in view, isn't where it seems, and shows at the answer once drained" {
  set_time_limit(2m)
  for number in 0..96 {
    puzzle = deal(Ticket { seed: 11, number })
    expect light_at(puzzle.scene, puzzle.images[0]).reaches_target()
    expect puzzle.images.all(image => puzzle.mm_from_truth(image) >= 14.0)
    expect find_images(puzzle.scene).all(image => image.extent() <= 200)
    expect light_at(puzzle.scene, puzzle.truth(), fill: 0).reaches_target()
  }
}

test "nothing in a dealt scene passes through anything else" {
  set_time_limit(2m)
  for number in 0..96 {
    scene = deal(Ticket { seed: 12, number }).scene
    for other in scene.others {
      expect other.foot.length() > other.reach() + scene.vessel.reach()
      expect (other.foot - scene.target.center).length() > other.reach() + 1.0
    }

    expect is_clear_of_glass(scene)
  }
}

fn is_clear_of_glass(scene: Scene) -> Bool {
  (world, target) = (World.of(scene, 1), scene.target)
  for step in 0..if target.thing == :straw { 170 } else { 1 } {
    for degrees in 0..360 by 20 {
      edge = target.center
        + target.lean * (F64(step) / 10.0)
        + heading(F64(degrees)) * target.thing.radius
      if world.medium_at(edge) == :glass { return false }
    }
  }

  true
}

test "a straw's tip doesn't sink into a bowl's sloping wall" {
  scene = deal(Ticket { seed: 77, number: 27 }).scene
  expect scene.vessel.shape == :bowl and scene.target.thing == :straw
  expect find_sightings(scene).all(spot => light_at(scene, spot).last().medium != :glass)
}

test "no part of a proposed target's skin is in the glass, whatever the vessel and the thing" {
  var rng = random.new(1)
  (shape, thing) = (Shape.all[each(0..4)], Thing.all[each(0..4)])
  for _ in 0..200 {
    scene = propose(edit rng, shape, thing, [:water])
    world = World.of(scene, 1)
    for _ in 0..200 {
      outward = heading(between(edit rng, 0, 360)) + up * between(edit rng, -1.5, 1.5).tan()
      ray = Ray.between(scene.target.center, scene.target.center + outward)
      inside = world.target.span(ray, 10) else panic("the ray starts inside the target")
      expect world.medium_at(ray.at(inside.leave)) != :glass
    }
  }
}

// At this rate, the chance that `deal` runs out of attempts is under one in 10^40.
test "at least one proposal in 50 is fit to play, for every course, thing and extreme of liquid" {
  set_time_limit(2m)
  var rng = random.new(1)
  course = courses[each(0..8)]
  liquid = each(Liquid.water, Liquid.honey)
  liquids: List<Liquid> = if course.is_layered { [liquid, :water] } else { [liquid] }
  for thing in course.things {
    var attempts = 0, fit = 0
    while fit < 4 {
      attempts += 1
      expect attempts <= 200
      scene = propose(edit rng, course.shape, thing, liquids)
      if Puzzle.of(scene) is not none { fit += 1 }
    }
  }
}

// The eighth round has a mirrored sliver, of 13 cells.
test "a round is said to show a reflection only if that's more than a sliver" {
  set_time_limit(2m)
  rounds = List.filled_by(8, number => deal(Ticket { seed: 77, number }))
  expect rounds.map(puzzle => puzzle.shows_reflection)
    == [true, true, false, false, true, true, true, false]
}

// These were read from the program, so they show only that nothing has changed. Other seeds' scenes
// have changed whenever the checks on a scene did.
test "the second flight of seed 77 keeps its liquids, its things and its answers" {
  set_time_limit(2m)
  rounds = List.filled_by(8, place => deal(Ticket { seed: 77, number: 8 + place }))
  expect rounds.map(puzzle => {
    (scene, truth) = (puzzle.scene, puzzle.truth())
    liquids = scene.vessel.layers.map(layer => layer.liquid.name).join("+")
    "{liquids} {scene.target.thing.name} {truth.x.to_fixed(2)} {truth.y.to_fixed(2)}"
  })
    == [
      "water straw 465.88 383.37",
      "water marble 330.63 358.31",
      "rose cherry 458.19 321.21",
      "mint straw 388.05 406.19",
      "water marble 393.64 391.97",
      "curacao cherry 352.29 289.21",
      "honey+water coin 368.29 410.84",
      "curacao+water straw 389.98 396.14",
    ]
}

test "each of the 108 choices deals scenes of that choice" {
  set_time_limit(2m)
  (shape, thing) = (Shape.all[each(0..4)], Thing.all[each(0..4)])
  if not is_offered(shape, thing) { return }
  syrup = each(Liquid.water, :mint, :curacao, :rose, :honey)
  is_layered = syrup != :water and each(false, true)
  liquids: List<Liquid> = if is_layered { [syrup, :water] } else { [syrup] }
  drink = Drink.all.first_where(it => it.liquids == liquids) else panic("it's on offer")
  puzzle = deal_practice(Choice { shape, thing, drink }, 77, 0)
  scene = puzzle.scene
  expect scene.vessel.shape == shape and scene.target.thing == thing
  expect scene.vessel.layers.map(layer => layer.liquid) == liquids
  expect light_at(scene, puzzle.images[0]).reaches_target() and is_clear_of_glass(scene)
}

// Of all the choices, these were measured to be the hardest. At this rate, the chance that `deal`
// runs out of attempts is under one in 10^14.
test "at least one proposal in 150 is fit to play, for a cherry behind a tumbler of two layers" {
  set_time_limit(2m)
  var rng = random.new(1)
  liquids: List<Liquid> = [syrups[each(0..4)], :water]
  var attempts = 0, fit = 0
  while fit < 4 {
    attempts += 1
    expect attempts <= 600
    if Puzzle.of(propose(edit rng, :tumbler, :cherry, liquids)) is not none { fit += 1 }
  }
}

test "a drill's scenes are all different, and none is a round of a flight with the same seed" {
  set_time_limit(2m)
  choice = Choice { shape: :tank, thing: :marble, drink: :water }
  var scenes = List.filled_by(16, number => deal(Ticket { seed: 77, number }).scene)
  for seed in [77, 78] {
    for place in 0..6 {
      scene = deal_practice(choice, seed, place).scene
      expect scenes.all(other => other.vessel.radius != scene.vessel.radius)
      scenes.push(scene)
    }
  }
}
