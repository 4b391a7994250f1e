// Makes up each round. This file only proposes scenes, and `Puzzle.of` decides which may be played.
import random { Rng }

import ../light/camera { Camera }
import ../light/space { Vec, heading, up, vec }
import ../light/target { Target, Thing }
import ../light/vessel { Liquid, Shape, Vessel, floor_height, layers_up_to }
import ../light/world { Scene }
import ./choice { Choice, is_scene_of }
import ./puzzle { Puzzle }

// The same ticket always gives the same puzzle. Rounds are numbered from zero.
pub data Ticket { seed: Int, number: Size }

// Rounds come in flights, as drinks do at a tasting. A flight has each shape twice.
pub const flight_size = 8

data Course { shape: Shape, things: List<Thing>, is_layered: Bool = false }

const courses: List<Course> = [
  Course { shape: :tumbler, things: [:straw] },
  Course { shape: :tank, things: [:coin, :marble] },
  Course { shape: :tumbler, things: [:cherry] },
  Course { shape: :bowl, things: [:straw, :marble] },
  Course { shape: :prism, things: [:marble, :coin] },
  Course { shape: :tank, things: [:cherry, :straw] },
  Course { shape: :bowl, things: [:coin, :marble], is_layered: true },
  Course { shape: :prism, things: [:straw], is_layered: true },
]

const syrups: List<Liquid> = [:mint, :curacao, :rose, :honey]
const max_attempts = 5000

pub fn deal(ticket: Ticket) -> Puzzle {
  var rng = random.stream(ticket.seed, ticket.number)
  course = courses[ticket.number % flight_size]
  thing = course.things[rng.below(course.things.size)]
  liquids = choose_liquids(edit rng, course, ticket.number % flight_size)
  first_fit(edit rng, course.shape, thing, liquids)
}

// Rounds draw on a seed's streams from zero up, and drills on those below zero. So a drill doesn't
// rehearse a round, even if the two have the same seed.
pub fn deal_practice(choice: Choice, seed: Int, place: Size) -> Puzzle {
  claim is_scene_of(choice, result.scene)

  var rng = random.stream(seed, -1 - place)
  first_fit(edit rng, choice.shape, choice.thing, choice.drink.liquids)
}

fn first_fit(edit rng: Rng, shape: Shape, thing: Thing, liquids: [Liquid]) -> Puzzle {
  for _ in 0..max_attempts {
    scene = propose(edit rng, shape, thing, liquids)
    if Puzzle.of(scene) is some(puzzle) { return puzzle }
  }

  panic("no scene for this round was fit to play")
}

// A flight opens with plain water. Syrup is the heavier, so in layers it lies underneath.
fn choose_liquids(edit rng: Rng, course: Course, place: Int) -> List<Liquid> {
  syrup = syrups[rng.below(syrups.size)]
  if course.is_layered {
    [syrup, :water]
  } else if place < 2 or rng.chance(0.2) {
    [:water]
  } else {
    [syrup]
  }
}

fn propose(edit rng: Rng, shape: Shape, thing: Thing, liquids: [Liquid]) -> Scene {
  (vessel, target) = arrange(edit rng, shape, thing, liquids)
  is_behind = thing == :cherry

  // The view is never centered on the target, which would give it away.
  focus = vec(between(edit rng, -1, 1), vessel.height * 0.5, 0)
  pitch = if is_behind { between(edit rng, 13, 26) } else { between(edit rng, 17, 42) }
  distance = 13.0 + 2.7 * max(vessel.reach(), vessel.height * 0.6)
  others: List<Vessel> = [bystander(edit rng, vessel, -1), bystander(edit rng, vessel, 1)]
  Scene { camera: Camera.facing(focus, distance, pitch), vessel, others, target }
}

// Tries again whenever the thing would touch the glass, which costs next to nothing.
fn arrange(edit rng: Rng, shape: Shape, thing: Thing, liquids: [Liquid]) -> (Vessel, Target) {
  loop {
    vessel = make_vessel(edit rng, shape, liquids)
    if thing == :cherry { return (vessel, put_behind(edit rng, vessel)) }
    if put_inside(edit rng, vessel, thing) is some(target) { return (vessel, target) }
  }
}

fn make_vessel(edit rng: Rng, shape: Shape, liquids: [Liquid]) -> Vessel {
  size = between(edit rng, 0.9, 1.1)
  stretch = between(edit rng, 0.9, 1.1)
  (radius, height) = match shape {
    :tumbler => (4.7 * size, 10.5 * stretch)
    :tank => (4.9 * size, 9.5 * stretch)
    :bowl => (6.6 * size, 9.9 * size)
    :prism => (3.9 * size, 10.0 * stretch)
  }

  layers = layers_up_to(height * between(edit rng, 0.7, 0.88), liquids)
  Vessel { shape, foot: vec(0, 0, 0), radius, height, turn: between(edit rng, -60, 60), layers }
}

// A small glass of syrup that stands behind the round's vessel, to its left (-1) or right (1).
fn bystander(edit rng: Rng, beside: Vessel, side: F64) -> Vessel {
  shape = if rng.chance(0.7) { Shape.tumbler } else { Shape.tank }
  syrup = syrups[rng.below(syrups.size)]
  var vessel = make_vessel(edit rng, shape, [syrup])
  vessel.radius *= if shape == :tumbler { 0.6 } else { 0.42 }
  gap = beside.reach() + vessel.reach() + between(edit rng, 4, 8)
  vessel.foot = heading(side * between(edit rng, 112, 135)) * gap
  vessel
}

// A tumbler is a lens, which smears a cherry that is near its focus, so that one lies further back.
fn put_behind(edit rng: Rng, vessel: Vessel) -> Target {
  (near, far) = if vessel.shape == :tumbler { (3.5, 6.5) } else { (1.3, 3.5) }
  away = heading(between(edit rng, 162, 198)) * (vessel.reach() + between(edit rng, near, far))
  lean = (up + heading(between(edit rng, 0, 360)) * 0.3).normalize_or_zero()
  Target { thing: :cherry, center: away + up * Thing.cherry.rest, lean }
}

// Returns none if the thing would touch the glass. A straw leans on the rim.
fn put_inside(edit rng: Rng, vessel: Vessel, thing: Thing) -> Target? {
  angle = between(edit rng, 0, 360)
  center = heading(angle) * (vessel.reach() * rng.float().sqrt()) + up * (floor_height + thing.rest)

  // A bowl is narrower below the thing's middle.
  if not has_room(vessel, center - up * (thing.rest / 2.0), thing.radius + 0.3) { return none }
  if thing != :straw { return Target { thing, center } }

  across = heading(angle + between(edit rng, 110, 250)) * 0.1
  var rim = up * vessel.height
  while has_room(vessel, rim + across, 0.65) { rim += across }
  Target { thing, center, lean: (rim - center).normalize_or_zero() }
}

fn has_room(vessel: Vessel, point: Vec, radius: F64) -> Bool {
  hollow = vessel.hollow()
  for degrees in 0..360 by 30 {
    if not hollow.contains(point + heading(F64(degrees)) * radius) { return false }
  }

  true
}

fn between(edit rng: Rng, low: F64, high: F64) -> F64 { low + (high - low) * rng.float() }
