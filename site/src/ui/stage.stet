// Lays out the picture with its words and controls, and scrolls them into view.
import ../rules/drill { Drill }
import ../rules/round { Round }
import ./board { Board }
import ./footer { Footer }
import ./game
import ./prompt { Prompt, Refusal }
import ./refill_menu { RefillMenu }

// `drill` is the one that the round is a scene of, and is none in a flight.
pub view Stage(round: Round, drill: Drill?) {
  task follow_round {
    restart on game.phase

    // On an upright phone, the button that goes on is under the picture.
    if game.phase == :draining { Window.scroll_into_view("go-on") }
    if game.phase is :aiming | :draining { bring_into_view() }
  }

  <section class="stage">
    <Prompt round={round} drill={drill}/>
    if game.is_refused { <Refusal/> }
    <Board round={round} drill={drill}/>
    if drill is some(practiced) and round.mark is not :final(_) {
      <RefillMenu drink={practiced.drink}/>
    }
    <Footer round={round} drill={drill}/>
    if round.puzzle.shows_reflection and round.mark is not :final(_) {
      <p class="reflection">"The glass also mirrors it. You can't aim from a reflection."</p>
    }
  </section>
}

// Scrolls no further than it has to. The words come last, so they win if there's no room for both.
fn bring_into_view() {
  Window.scroll_into_view("board")
  Window.scroll_into_view("prompt")
}
