// What the flight and a drill have in common. Each gives the page a `Play` to show.
import ../light/camera { Spot }
import ../rules/round { Round }
import ../rules/shot { Shot }

const drain_ms = 3000.0

pub data Play {
  round: Round?,   // This is none until the first has been dealt.
  outcome: Shot?,  // How the round's final mark was judged.
  phase: Phase,
  onward: Onward,
  probe: Spot?,  // Once the vessel has drained, the diagram traces the light from this spot.
  is_refused: Bool = false,  // Whether the mark was turned down, since it couldn't be saved.
}

pub type Phase = dealing | aiming | draining | revealed

pub table phase_of(is_dealing: Bool, is_judged: Bool, is_draining: Bool) -> Phase {
  true  | _     | _     => :dealing
  false | false | _     => :aiming
  false | true  | true  => :draining
  false | true  | false => :revealed
}

// Where the main button leads once the mark is final.
pub table Onward | label: Str {
  next_round     | "Next round"
  results        | "See results"
  next_scene     | "Next scene"
  summary        | "See summary"
  waiting        | "Pouring…"
}

// Lowers the level a frame at a time, until the vessel is empty.
pub fn run_out(set_fill: fn(F64)) {
  var fill = 1.0
  var last_frame = await Window.next_frame()
  while fill > 0.0 {
    now = await Window.next_frame()

    // A hidden tab gets no frames, and shouldn't skip the draining when it comes back.
    fill -= min(now - last_frame, 500.0) / drain_ms
    last_frame = now
    set_fill(fill)
  }
}
