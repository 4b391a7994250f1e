// The drill that's being played, if any. It knows nothing of the flight or the score.
import worker

import ../light/camera { Spot }
import ../light/vessel { Shape }
import ../light/world { Scene }
import ../rules/choice { Choice, Drink }
import ../rules/drill { Drill }
import ../rules/refill { fit_drinks }
import ../rules/round { Move }
import ./play { Onward, Play, phase_of, run_out }
import ./seeds { Seeds }

// The vessel for which the player is choosing a thing and a liquid.
pub var asked_about: Shape? = none

// This is none in a flight, and until the first scene has been dealt, which can take a few seconds.
pub var drill: Drill? = none

// The drinks that the scene is fit to play in. This is none until they've all been tried.
pub var refills: List<Drink>? = none

var probe: Spot? = none
pub var shows_summary = false

live is_dealing = deal_first.running or deal_next.running or @drill is none
live outcome = @drill?.outcome()

live onward: Onward = if @is_dealing {
  :waiting
} else if @drill?.is_over() == true {
  :summary
} else {
  :next_scene
}

pub live playing = Play {
  round: @drill?.round,
  outcome: @outcome,
  phase: phase_of(@is_dealing, @outcome is not none, drain.running),
  onward: @onward,
  probe: @probe,
}

pub fn ask_about(shape: Shape?) { @asked_about = shape }

pub fn start(choice: Choice) {
  @asked_about = none
  end()
  deal_first(choice, Seeds.next())
}

pub fn end() {
  deal_first.stop()
  deal_next.stop()
  try_refills.stop()
  close_summary()
  @probe = none
  @drill = none
}

pub fn make(move: Move) {
  if edit @drill is some(drill) { drill.make(move) }
}

pub fn set_probe(spot: Spot?) { @probe = spot }

// This doesn't wait for a worker, so no mark can be locked in between the pick and the refill.
pub fn refill(drink: Drink) {
  if edit @drill is some(drill) { drill.refill(drink) }
}

pub fn take_hint() {
  if edit @drill is some(drill) { drill.take_hint() }
}

pub fn commit_mark() {
  is_taken = if edit @drill is some(drill) { drill.commit() } else { false }
  if is_taken { drain() }
}

action drain() {
  restart if running

  await run_out(fill => make(:set_fill(fill)))
}

pub fn show_summary() { @shows_summary = true }

pub fn close_summary() { @shows_summary = false }

action deal_first(choice: Choice, seed: Int) {
  restart if running

  show_scene(await worker.run(() => Drill(choice, seed)) else Drill(choice, seed))
}

pub action deal_next() {
  skip if running

  played = @drill else return
  @probe = none
  show_scene(await worker.run(() => played.next()) else played.next())
}

fn show_scene(dealt: Drill) {
  @drill = dealt
  try_refills(dealt.round.puzzle.scene)
}

// This takes longer than dealing most scenes does, so the scene doesn't wait for it.
action try_refills(scene: Scene) {
  restart if running

  @refills = none
  @refills = await worker.run(() => fit_drinks(scene)) else fit_drinks(scene)
}
