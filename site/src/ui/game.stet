// The game's state, and everything that the player can do to it.
import worker

import ../light/camera { Spot, middle }
import ../rules/deal { Ticket }
import ../rules/round { Round }
import ../rules/shot { Shot }

const drain_ms = 3000.0

var ticket = Ticket { seed: 1, number: 0 }
pub var current: Round? = none

// How the current round's final mark was judged.
pub var outcome: Shot? = none

// Once the mark is final, the diagram traces the light from whichever spot the player points at.
pub var probe: Spot? = none

pub type Stage = pouring | aiming | draining | revealed

pub live stage: Stage = if next_round.running or @current is none {
  :pouring
} else if @outcome is none {
  :aiming
} else if drain.running {
  :draining
} else {
  :revealed
}

task begin { next_round() }

pub action next_round() {
  restart if running

  drain.stop()
  next = Ticket { ..@ticket, number: if @current is none { 0 } else { @ticket.number + 1 } }
  puzzle = await worker.run(() => deal.deal(next)) else deal.deal(next)
  @ticket = next
  @current = Round(puzzle)
  @outcome = none
  @probe = none
}

pub fn place_mark(spot: Spot) {
  if edit @current is some(round) { round.place(spot.kept_in_picture()) }
}

pub fn nudge_mark(right: F64, down: F64) {
  place_mark((@current?.spot() else middle).moved(right, down))
}

pub fn set_probe(spot: Spot?) {
  @probe = if @stage == :revealed { spot } else { none }
}

// Does what the page's one main button says.
pub fn go_on() {
  match @stage {
    :aiming => commit_mark()
    :revealed => next_round()
    :pouring | :draining => {}
  }
}

fn commit_mark() {
  if edit @current is some(round) { @outcome = round.commit() }
  if @outcome is not none { drain() }
}

pub fn set_fill(fill: F64) {
  if edit @current is some(round) { round.set_fill(fill) }
}

action drain() {
  restart if running

  var fill = 1.0
  var last_frame = await Window.next_frame()
  while fill > 0.0 {
    now = await Window.next_frame()

    // A hidden tab gets no frames, and shouldn't skip the draining when it comes back.
    fill -= min(now - last_frame, 500.0) / drain_ms
    last_frame = now
    set_fill(fill)
  }
}
