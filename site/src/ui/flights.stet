// The flight that's being played. It knows nothing of drills, so while one hides it, it just waits
// and goes on following the saved score.
import worker

import ../light/camera { Spot }
import ../rules/deal { Ticket }
import ../rules/flight { Flight }
import ../rules/round { Move, Round }
import ../rules/shot { Shot }
import ./play { Play, phase_of, run_out }
import ./saving

pub var ticket = Ticket { seed: 0, number: 0 }
pub var round: Round? = none
var outcome: Shot? = none
var probe: Spot? = none
var is_refused = false
pub var shows_results = false

live phase = phase_of(deal_next.running or @round is none, @outcome is not none, drain.running)

// A mark is saved as soon as it's final, but its score isn't shown until the draining is over.
pub live shots: List<Shot> = {
  made = saving.score.shots
  if @phase == :draining { made[..min(made.size, @ticket.number)] } else { made }
}

pub live current = Flight.around(@ticket.number, @shots)

pub live playing = Play {
  round: @round,
  outcome: @outcome,
  phase: @phase,
  onward: if @current.is_over() { :results } else { :next_round },
  probe: @probe,
  is_refused: @is_refused,
}

task follow_score {
  restart on saving.edition

  deal_next()
}

pub action deal_next() {
  restart if running

  drain.stop()
  close_results()
  @is_refused = false
  next = saving.score.next_ticket()
  puzzle = await worker.run(() => deal.deal(next)) else deal.deal(next)
  @ticket = next
  @round = Round(puzzle)
  @outcome = none
  @probe = none
}

pub fn make(move: Move) {
  if edit @round is some(round) { round.make(move) }
}

pub fn set_probe(spot: Spot?) { @probe = spot }

// This works on a copy of the round, so nothing shows until the book has taken the mark.
pub fn commit_mark() {
  var judged = @round else return
  shot = judged.commit() else return
  entry = saving.enter(@ticket, shot)
  @is_refused = entry == :refused
  match entry {
    :taken => show_outcome(judged, shot)
    :stale => deal_next()
    :refused => {}
  }
}

fn show_outcome(take judged: Round, shot: Shot) {
  proved require judged.mark is :final(aim) and shot == Shot.of(judged.puzzle, aim)

  @round = judged
  @outcome = shot
  drain()
}

action drain() {
  restart if running

  await run_out(fill => make(:set_fill(fill)))
}

pub fn show_results() { @shows_results = true }

pub fn close_results() { @shows_results = false }
