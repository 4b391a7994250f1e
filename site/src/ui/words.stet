// The sentences that describe a round.
import ../diagram/rays { Bend, bends_in }
import ../light/camera { Spot }
import ../light/optics { light_at }
import ../light/target { Thing }
import ../light/vessel { Liquid, Shape, Vessel }
import ../light/world { Medium, Scene }
import ../rules/habit { Habit }
import ../rules/puzzle { Puzzle }
import ../rules/shot { Aim, Lean, Shot, lean_of }

pub fn question(thing: Thing) -> Text {
  if thing == :straw {
    "Where does the straw really end?"
  } else {
    "Where is the {thing.label}, really?"
  }
}

pub fn instruction(thing: Thing) -> Text {
  part = if thing == :straw { "red tip" } else { thing.label }
  "Mark where the middle of the {part} really is."
}

pub fn setting(puzzle: Puzzle) -> Text {
  vessel = describe(puzzle.scene.vessel)
  thing = puzzle.scene.target.thing
  match thing {
    :straw => "Its one red tip is in {vessel}."
    :cherry => "One cherry lies behind {vessel}."
    :coin | :marble => "One {thing.label} lies in {vessel}."
  }
}

fn describe(vessel: Vessel) -> Text {
  "a {vessel.shape.name} of {name_of_drink(vessel.layers.map(layer => layer.liquid))}"
}

// The liquids are given from the bottom up, and named from the top down.
pub fn name_of_drink(liquids: [Liquid]) -> Text {
  liquids.reversed().map(liquid => liquid.label).join(" over ")
}

pub fn headline(shot: Shot) -> Str { headline_for(lean_of(shot.correction), shot.miss_mm) }

table headline_for(lean: Lean, miss_mm: Int) -> Str {
  :too_little  | _    => "You corrected too little"
  :too_much    | _    => "You corrected too much"
  :about_right | ..=2 => "Right on it!"
  :about_right | ..=7 => "Nicely corrected"
  :about_right | _    => "About the right amount, but wide"
}

pub fn result_of(shot: Shot) -> Text { "Off by {shot.miss_mm} mm, for {shot.points()} points." }

pub fn practice_result_of(shot: Shot, is_hinted: Bool) -> Text {
  "Off by {shot.miss_mm} mm{if is_hinted { ", with a hint" } else { "" }}."
}

// What a gauge says of an average correction.
pub fn reading(average: Int) -> Text { "{average}%, {lean_of(average).label}" }

pub fn gauge_reading(habit: Habit?) -> Text {
  habit.map(known => reading(known.average)) else "not yet tried"
}

pub fn drill_summary(average: Int?, habit: Habit?) -> Text {
  in_practice = average.map(reading) else "no marks without a hint"
  "In practice: {in_practice}. In flights: {gauge_reading(habit)}."
}

// How this vessel and its liquid shift things, for a player who is still aiming.
pub fn lesson(scene: Scene) -> Text {
  vessel = scene.vessel
  trick = trick_of(vessel.shape, scene.target.thing)
  speeds = vessel.layers.reversed()
    .map(layer => "{layer.liquid.index} times slower in {layer.liquid.label}")
  "{trick} Light bends because it's {speeds.join(" and ")} than in air."
}

table trick_of(shape: Shape, thing: Thing) -> Str {
  :tumbler | :cherry => "A round glass is a lens, which can show what's behind it on the wrong side."
  :tumbler | _       => "A round wall is a lens, which tends to push things out toward the sides."
  :tank    | :cherry => "Light that crosses two parallel walls keeps its direction, but steps aside."
  :tank    | _       => "Each flat face can show its own image, shifted toward that face."
  :bowl    | _       => "A bowl's curved wall magnifies, and its flat surface lifts things up."
  :prism   | _       => "The more a face slants away from you, the further it shifts what's inside."
}

// Tells the story of the light that the mark was judged against.
pub fn explanation(puzzle: Puzzle, aim: Aim, shot: Shot) -> Text {
  claim before bends_in(path) { identical(path, light_at(puzzle.scene, aim.image)) }

  image = aim.image
  bends = bends_in(light_at(puzzle.scene, image)).map(describe_bend).join(", then ")
  thing = puzzle.scene.target.thing.label
  shift = "{puzzle.mm_from_truth(image).to_fixed(0)} mm {direction(puzzle.truth(), image)}"
  "The light bent {bends}. Your eye follows it straight back, so the {thing} seemed {shift}. "
    + describe_correction(shot.correction)
}

fn describe_bend(bend: Bend) -> Text {
  if bend.from == bend.into { return "{bend.degrees.to_fixed(0)}° through the glass" }
  "{bend.degrees.to_fixed(0)}° from {name_of(bend.from)} into {name_of(bend.into)}"
}

fn name_of(medium: Medium) -> Str {
  match medium {
    :air => "air"
    :glass => "glass"
    :liquid(liquid) => liquid.label
  }
}

fn direction(from: Spot, to: Spot) -> Text {
  (right, down) = (to.x - from.x, to.y - from.y)
  sideways = if right > 0.0 { "further right" } else { "further left" }
  upright = if down > 0.0 { "lower" } else { "higher" }
  if down.abs() > right.abs() * 2.5 { return upright }
  if right.abs() > down.abs() * 2.5 { return sideways }
  "{upright} and {sideways}"
}

fn describe_correction(correction: Int) -> Text {
  match correction {
    0 => "You allowed for none of that."
    200 => "You allowed for at least twice that."
    else => "You allowed for {correction}% of that."
  }
}
