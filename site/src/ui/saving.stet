// Keeps the score in the browser, where all of its tabs share it. It knows nothing of what shows.
import json
import storage
import widgets/dialog

import ../rules/deal { Ticket }
import ../rules/scorebook { Scorebook }
import ../rules/shot { Shot }

// What became of a mark. It's stale if another tab has played its round unheard, and refused if it
// couldn't be added to the saved score.
pub type Entry = taken | stale | refused

// This stands in while nothing is saved. None of its rounds has ever been played.
var blank_book = new_book()
live book = storage.slot("scorebook", @blank_book, on.outside_change: follow_other_tabs())
live other_tabs = storage.watch("scorebook", on.outside_change: rejoin_other_tabs())

// Once the player has chosen to play without saving, this takes the saved book's place.
var unsaved_book: Scorebook? = none
pub live is_saving = @unsaved_book is none
pub live score = @unsaved_book else @book.value

// This goes up whenever another score takes this one's place, and not when this tab adds a mark.
pub var edition = 0

pub fn enter(played: Ticket, shot: Shot) -> Entry {
  if edit @unsaved_book is some(unsaved) {
    return if unsaved.record(played, shot) { :taken } else { :stale }
  }

  unplayed = copy @book.value
  is_recorded = @book.change(it => it.record(played, shot))

  // The round may have been the blank book's. If that kept its seed, clearing the browser's data
  // would deal the round again, to a player who has seen its answer.
  @blank_book = new_book()
  if not is_recorded { return :stale }

  // With no saved score, a reload deals new scenes, so this round can't come back.
  if not @book.has_failed or saved_book() is none { return :taken }
  @book.change(it => it = copy unplayed)
  :refused
}

// The scenes are new, or this would be a rehearsal for the saved score's rounds.
pub fn play_without_saving() {
  @unsaved_book = new_book()
  @edition += 1
}

pub fn ask_to_start_over() {
  is_sure = await dialog.confirm(
    "Start over?",
    detail: if @is_saving {
      "This clears all of your marks and points."
    } else {
      "This clears the marks and points that aren't saved. Your saved score stays as it is."
    },
    accept: "Clear my score",
    is_destructive: true,
  )

  if not is_sure { return }
  if @is_saving { @book.set(new_book()) } else { @unsaved_book = new_book() }
  @edition += 1
}

fn follow_other_tabs() {
  if @is_saving { @edition += 1 }
}

// A slot with unsaved changes ignores other tabs, and would refuse every mark once one has saved.
fn rejoin_other_tabs() {
  if not @is_saving or not @book.has_failed { return }
  @book.set(saved_book() else return)
  @edition += 1
}

fn new_book() -> Scorebook { Scorebook(Random.below(1_000_000_000)) }

// What a reload would find. The slot's value isn't that, since it keeps what it couldn't save.
fn saved_book() -> Scorebook? {
  json.try_decode<Scorebook>(try Storage.get(:local, "scorebook"))
}
