// The flight's state, and everything that the player can do to the round that shows.
import json
import storage
import worker
import widgets/dialog

import ../light/camera { Spot, middle }
import ../rules/deal { Ticket }
import ../rules/flight { Flight }
import ../rules/round { Move, Round }
import ../rules/scorebook { Scorebook }
import ../rules/shot { Shot }
import ./practice

const drain_ms = 3000.0

// This stands in while nothing is saved. None of its rounds has ever been played.
var blank_book = new_book()
live book = storage.slot("scorebook", @blank_book, on.outside_change: follow_other_tabs())
live other_tabs = storage.watch("scorebook", on.outside_change: rejoin_other_tabs())

// Once the player has chosen to play without saving, this takes the saved book's place.
var unsaved_book: Scorebook? = none
pub live is_saving = @unsaved_book is none
live score = @unsaved_book else @book.value

pub var ticket = Ticket { seed: 0, number: 0 }
var flight_round: Round? = none
var flight_outcome: Shot? = none

// Whether the flight's mark was turned down, since it couldn't be added to the saved score.
pub var is_refused = false

// The round that shows. A drill's hides the flight's, which goes on following other tabs.
pub live current: Round? = if practice.is_on { practice.current?.round } else { @flight_round }

// How the current round's final mark was judged.
pub live outcome: Shot? = if practice.is_on { practice.current?.outcome() } else { @flight_outcome }

// Once the mark is final, the diagram traces the light from whichever spot the player points at.
pub var probe: Spot? = none

pub type Stage = pouring | aiming | draining | revealed

live is_pouring = if practice.is_on { practice.is_pouring } else { next_round.running }

pub live stage: Stage = if @is_pouring or @current is none {
  :pouring
} else if @outcome is none {
  :aiming
} else if drain.running {
  :draining
} else {
  :revealed
}

// A mark is saved as soon as it's final, but its score isn't shown until the draining is over.
pub live shots: List<Shot> = {
  made = @score.shots
  if @stage == :draining and not practice.is_on {
    made[..min(made.size, @ticket.number)]
  } else {
    made
  }
}

pub live flight = Flight.around(@ticket.number, @shots)
pub var shows_results = false

task begin { next_round() }

fn new_book() -> Scorebook { Scorebook(Random.below(1_000_000_000)) }

// What a reload would find. The slot's value isn't that, since it keeps what it couldn't save.
fn saved_book() -> Scorebook? {
  json.try_decode<Scorebook>(try Storage.get(:local, "scorebook"))
}

fn follow_other_tabs() {
  if @is_saving { next_round() }
}

// A slot with unsaved changes ignores other tabs, and would refuse every mark once one has saved.
fn rejoin_other_tabs() {
  if not @is_saving or not @book.has_failed { return }
  @book.set(saved_book() else return)
  next_round()
}

// The scenes are new, or this would be a rehearsal for the saved score's rounds.
pub fn play_without_saving() {
  @unsaved_book = new_book()
  next_round()
}

pub fn ask_to_start_over() {
  is_sure = await dialog.confirm(
    "Start over?",
    detail: if @is_saving {
      "This clears all of your marks and points."
    } else {
      "This clears the marks and points that aren't saved. Your saved score stays as it is."
    },
    accept: "Clear my score",
    is_destructive: true,
  )

  if not is_sure { return }
  if @is_saving { @book.set(new_book()) } else { @unsaved_book = new_book() }
  next_round()
}

pub action next_round() {
  restart if running

  if not practice.is_on { drain.stop() }
  close_results()
  @is_refused = false
  next = @score.next_ticket()
  puzzle = await worker.run(() => deal.deal(next)) else deal.deal(next)
  @ticket = next
  @flight_round = Round(puzzle)
  @flight_outcome = none
  if not practice.is_on { @probe = none }
}

fn make(move: Move) {
  claim if old practice.is_on { identical(@flight_round, old @flight_round) }

  if practice.is_on {
    practice.make(move)
  } else if edit @flight_round is some(round) {
    round.make(move)
  }
}

pub fn place_mark(spot: Spot) { make(:place(spot.kept_in_picture())) }

pub fn choose_image_at(press: Spot) { make(:choose_at(press)) }

pub fn choose_next_image() { make(:choose_next) }

// Moves the mark until it's final, and after that the probe, which starts from the mark.
pub fn nudge(right: F64, down: F64) {
  spot = (@probe else @current?.aim()?.mark else middle).moved(right, down).kept_in_picture()
  place_mark(spot)
  set_probe(spot)
}

pub fn set_probe(spot: Spot?) {
  @probe = if @stage == :revealed { spot } else { none }
}

// Does what the page's one main button says.
pub fn go_on() {
  match @stage {
    :aiming if practice.is_on => if practice.commit_mark() { drain() }
    :aiming => commit_mark()
    :revealed if practice.is_on => practice.go_on()
    :revealed => if @flight.is_over() { @shows_results = true } else { next_round() }
    :pouring | :draining => {}
  }
}

pub fn close_results() { @shows_results = false }

// A round is stale if another tab has played it unheard.
type Entry = taken | stale | refused

// This works on a copy of the round, so nothing shows until the book has taken the mark.
fn commit_mark() {
  // Practice never adds to the score, and never reveals the flight's round.
  proved require not practice.is_on

  var round = @flight_round else return
  shot = round.commit() else return
  entry = enter(@ticket, shot)
  @is_refused = entry == :refused
  match entry {
    :taken => show_outcome(round, shot)
    :stale => next_round()
    :refused => {}
  }
}

fn enter(played: Ticket, shot: Shot) -> Entry {
  if edit @unsaved_book is some(unsaved) {
    return if unsaved.record(played, shot) { :taken } else { :stale }
  }

  unplayed = copy @book.value
  is_recorded = @book.change(it => it.record(played, shot))
  @blank_book = new_book()
  if not is_recorded { return :stale }

  // With no saved score, a reload deals new scenes, so this round can't come back.
  if not @book.has_failed or saved_book() is none { return :taken }
  @book.change(it => it = copy unplayed)
  :refused
}

fn show_outcome(take round: Round, shot: Shot) {
  proved require round.mark is :final(aim) and shot == Shot.of(round.puzzle, aim)

  @flight_round = round
  @flight_outcome = shot
  drain()
}

pub fn set_fill(fill: F64) { make(:set_fill(fill)) }

action drain() {
  restart if running

  var fill = 1.0
  var last_frame = await Window.next_frame()
  while fill > 0.0 {
    now = await Window.next_frame()

    // A hidden tab gets no frames, and shouldn't skip the draining when it comes back.
    fill -= min(now - last_frame, 500.0) / drain_ms
    last_frame = now
    set_fill(fill)
  }
}
