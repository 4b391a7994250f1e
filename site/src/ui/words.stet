// The sentences that describe a round.
import ../light/target { Thing }
import ../light/vessel { Vessel }
import ../rules/puzzle { Puzzle }
import ../rules/shot { Lean, Shot, lean_of }

pub fn question(thing: Thing) -> Text {
  if thing == :straw {
    "Where does the straw really end?"
  } else {
    "Where is the {thing.label}, really?"
  }
}

pub fn setting(puzzle: Puzzle) -> Text {
  vessel = describe(puzzle.scene.vessel)
  thing = puzzle.scene.target.thing
  match thing {
    :straw => "Its one red tip is in {vessel}."
    :cherry => "One cherry lies behind {vessel}."
    :coin | :marble => "One {thing.label} lies in {vessel}."
  }
}

fn describe(vessel: Vessel) -> Text {
  liquids = vessel.layers.reversed().map(layer => layer.liquid.label).join(" over ")
  "a {vessel.shape.name} of {liquids}"
}

pub fn headline(shot: Shot) -> Str { headline_for(lean_of(shot.correction), shot.miss_mm) }

table headline_for(lean: Lean, miss_mm: Int) -> Str {
  :too_little  | _    => "You corrected too little"
  :too_much    | _    => "You corrected too much"
  :about_right | ..=2 => "Right on it!"
  :about_right | ..=7 => "Nicely corrected"
  :about_right | _    => "About the right amount, but wide"
}

pub fn result_of(shot: Shot) -> Text { "Off by {shot.miss_mm} mm, for {shot.points()} points." }
