// The switch between the flight and a drill. Every name here means whichever of them shows, and
// names in flights.stet and practice.stet mean just their own.
import ../light/camera { Spot, middle }
import ../rules/choice { Choice }
import ../rules/round { Move }
import ./flights
import ./practice

pub type Mode = flight | drill

pub var mode = Mode.flight

live shown = match @mode {
  :flight => flights.playing
  :drill => practice.playing
}

// Each part is its own value, so that a view is drawn again only for the parts that it reads.
pub live round = @shown.round
pub live outcome = @shown.outcome
pub live phase = @shown.phase
pub live onward = @shown.onward
pub live probe = @shown.probe
pub live is_refused = @shown.is_refused

// A vessel finishes draining in view, so nothing hidden is ever still on the move.
pub live can_switch = @phase != :draining

pub live can_start_over = @mode == :flight and not flights.shots.is_empty()

pub fn start_drill(choice: Choice) {
  if not @can_switch { return }
  flights.close_results()
  flights.set_probe(none)
  @mode = :drill
  practice.start(choice)
}

pub fn end_drill() {
  if not @can_switch { return }
  practice.end()
  @mode = :flight
}

// Does what the page's one main button says.
pub fn go_on() {
  match (@phase, @onward) {
    (:aiming, _) => lock_in()
    (:revealed, :next_round) => flights.deal_next()
    (:revealed, :results) => flights.show_results()
    (:revealed, :next_scene) => practice.deal_next()
    (:revealed, :summary) => practice.show_summary()
    (:revealed, :waiting) | (:dealing | :draining, _) => {}
  }
}

fn lock_in() {
  match @mode {
    :flight => lock_in_flight()
    :drill => practice.commit_mark()
  }
}

fn lock_in_flight() {
  // Practice never adds to the score, and never reveals the flight's round.
  proved require @mode == :flight

  flights.commit_mark()
}

fn make(move: Move) {
  claim if old @mode == :drill { identical(flights.round, old flights.round) }

  match @mode {
    :flight => flights.make(move)
    :drill => practice.make(move)
  }
}

pub fn place_mark(spot: Spot) { make(:place(spot.kept_in_picture())) }

pub fn choose_image_at(press: Spot) { make(:choose_at(press)) }

pub fn choose_next_image() { make(:choose_next) }

pub fn set_fill(fill: F64) { make(:set_fill(fill)) }

// Moves the mark until it's final, and after that the probe, which starts from the mark.
pub fn nudge(right: F64, down: F64) {
  spot = (@probe else @round?.aim()?.mark else middle).moved(right, down).kept_in_picture()
  place_mark(spot)
  set_probe(spot)
}

pub fn set_probe(spot: Spot?) {
  traced = if @phase == :revealed { spot } else { none }
  match @mode {
    :flight => flights.set_probe(traced)
    :drill => practice.set_probe(traced)
  }
}
