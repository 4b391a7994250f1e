// The drill that's being played, if any. The flight waits behind it in game.stet, untouched.
import worker

import ../light/vessel { Shape }
import ../light/world { Scene }
import ../rules/choice { Choice, Drink }
import ../rules/drill { Drill }
import ../rules/refill { fit_drinks }
import ../rules/round { Move }
import ./game
import ./seeds { Seeds }

// The vessel for which the player is choosing a thing and a liquid.
pub var asked_about: Shape? = none

pub var is_on = false

// This is none until the first scene has been poured, which can take a few seconds.
pub var current: Drill? = none

// The drinks that the scene is fit to play in. This is none until they've all been tried.
pub var refills: List<Drink>? = none

pub var shows_summary = false

pub live is_pouring = pour_first.running or pour_next.running

pub fn ask_about(shape: Shape?) { @asked_about = shape }

pub fn start(choice: Choice) {
  if game.stage == :draining { return }
  @asked_about = none
  game.close_results()
  end()
  @is_on = true
  pour_first(choice, Seeds.next())
}

pub fn end() {
  if game.stage == :draining { return }
  pour_first.stop()
  pour_next.stop()
  try_refills.stop()
  game.set_probe(none)
  close_summary()
  @is_on = false
  @current = none
}

pub fn make(move: Move) {
  if edit @current is some(drill) { drill.make(move) }
}

// This doesn't wait for a worker, so no mark can be locked in between the pick and the refill.
pub fn refill(drink: Drink) {
  if edit @current is some(drill) { drill.refill(drink) }
}

pub fn take_hint() {
  if edit @current is some(drill) { drill.take_hint() }
}

// Returns false if there's no mark to make final.
pub fn commit_mark() -> Bool {
  if edit @current is some(drill) { drill.commit() } else { false }
}

pub fn go_on() {
  drill = @current else return
  if drill.is_over() { @shows_summary = true } else { pour_next(drill) }
}

pub fn close_summary() { @shows_summary = false }

action pour_first(choice: Choice, seed: Int) {
  restart if running

  show_scene(await worker.run(() => Drill(choice, seed)) else Drill(choice, seed))
}

action pour_next(drill: Drill) {
  skip if running

  game.set_probe(none)
  show_scene(await worker.run(() => drill.next()) else drill.next())
}

fn show_scene(drill: Drill) {
  @current = drill
  try_refills(drill.round.puzzle.scene)
}

// This takes longer than pouring most scenes does, so the scene doesn't wait for it.
action try_refills(scene: Scene) {
  restart if running

  @refills = none
  @refills = await worker.run(() => fit_drinks(scene)) else fit_drinks(scene)
}
