// The flight's state, and everything that the player can do to the round that shows.
import worker

import ../light/camera { Spot, middle }
import ../rules/deal { Ticket }
import ../rules/flight { Flight }
import ../rules/round { Move, Round }
import ../rules/shot { Shot }
import ./practice
import ./saving

const drain_ms = 3000.0

pub var ticket = Ticket { seed: 0, number: 0 }
var flight_round: Round? = none
var flight_outcome: Shot? = none

// Whether the flight's mark was turned down, since it couldn't be added to the saved score.
pub var is_refused = false

// The round that shows. A drill's hides the flight's, which goes on following other tabs.
pub live current: Round? = if practice.is_on { practice.current?.round } else { @flight_round }

// How the current round's final mark was judged.
pub live outcome: Shot? = if practice.is_on { practice.current?.outcome() } else { @flight_outcome }

// Once the mark is final, the diagram traces the light from whichever spot the player points at.
pub var probe: Spot? = none

pub type Stage = pouring | aiming | draining | revealed

live is_pouring = if practice.is_on { practice.is_pouring } else { next_round.running }

pub live stage: Stage = if @is_pouring or @current is none {
  :pouring
} else if @outcome is none {
  :aiming
} else if drain.running {
  :draining
} else {
  :revealed
}

// A mark is saved as soon as it's final, but its score isn't shown until the draining is over.
pub live shots: List<Shot> = {
  made = saving.score.shots
  if @stage == :draining and not practice.is_on {
    made[..min(made.size, @ticket.number)]
  } else {
    made
  }
}

pub live flight = Flight.around(@ticket.number, @shots)
pub var shows_results = false

task follow_score {
  restart on saving.edition

  next_round()
}

pub action next_round() {
  restart if running

  if not practice.is_on { drain.stop() }
  close_results()
  @is_refused = false
  next = saving.score.next_ticket()
  puzzle = await worker.run(() => deal.deal(next)) else deal.deal(next)
  @ticket = next
  @flight_round = Round(puzzle)
  @flight_outcome = none
  if not practice.is_on { @probe = none }
}

fn make(move: Move) {
  claim if old practice.is_on { identical(@flight_round, old @flight_round) }

  if practice.is_on {
    practice.make(move)
  } else if edit @flight_round is some(round) {
    round.make(move)
  }
}

pub fn place_mark(spot: Spot) { make(:place(spot.kept_in_picture())) }

pub fn choose_image_at(press: Spot) { make(:choose_at(press)) }

pub fn choose_next_image() { make(:choose_next) }

// Moves the mark until it's final, and after that the probe, which starts from the mark.
pub fn nudge(right: F64, down: F64) {
  spot = (@probe else @current?.aim()?.mark else middle).moved(right, down).kept_in_picture()
  place_mark(spot)
  set_probe(spot)
}

pub fn set_probe(spot: Spot?) {
  @probe = if @stage == :revealed { spot } else { none }
}

// Does what the page's one main button says.
pub fn go_on() {
  match @stage {
    :aiming if practice.is_on => if practice.commit_mark() { drain() }
    :aiming => commit_mark()
    :revealed if practice.is_on => practice.go_on()
    :revealed => if @flight.is_over() { @shows_results = true } else { next_round() }
    :pouring | :draining => {}
  }
}

pub fn close_results() { @shows_results = false }

// This works on a copy of the round, so nothing shows until the book has taken the mark.
fn commit_mark() {
  // Practice never adds to the score, and never reveals the flight's round.
  proved require not practice.is_on

  var round = @flight_round else return
  shot = round.commit() else return
  entry = saving.enter(@ticket, shot)
  @is_refused = entry == :refused
  match entry {
    :taken => show_outcome(round, shot)
    :stale => next_round()
    :refused => {}
  }
}

fn show_outcome(take round: Round, shot: Shot) {
  proved require round.mark is :final(aim) and shot == Shot.of(round.puzzle, aim)

  @flight_round = round
  @flight_outcome = shot
  drain()
}

pub fn set_fill(fill: F64) { make(:set_fill(fill)) }

action drain() {
  restart if running

  var fill = 1.0
  var last_frame = await Window.next_frame()
  while fill > 0.0 {
    now = await Window.next_frame()

    // A hidden tab gets no frames, and shouldn't skip the draining when it comes back.
    fill -= min(now - last_frame, 500.0) / drain_ms
    last_frame = now
    set_fill(fill)
  }
}
