// The question or the verdict, with the main button, and the notice of a refused mark.
import icons { Icon }

import ../rules/drill { Drill }
import ../rules/round { Round }
import ./game
import ./keys
import ./saving
import ./words

pub view Prompt(round: Round, drill: Drill?) {
  fn press() {
    game.go_on()
    keys.give_to_picture()
  }

  <header>
    <div
      id="prompt"
      class="prompt"
      role="status"
      tabindex="-1"
      on.keydown={keys.press_in_question(event)}
    >
      if game.phase == :draining {
        <h2>"Draining…"</h2>
        <p>"The {round.puzzle.scene.target.thing.label} stays put. Only its image moves."</p>
      } else if game.outcome is some(shot) {
        <h2>{words.headline(shot)}</h2>
        if drill is some(practiced) {
          <p>{words.practice_result_of(shot, practiced.is_hinted)}</p>
        } else {
          <p>{words.result_of(shot)}</p>
        }
      } else {
        <h2>{words.question(round.puzzle.scene.target.thing)}</h2>
        <p>{words.setting(round.puzzle)}</p>
      }
    </div>
    if round.mark is :final(_) {
      <button id="go-on" class="primary" disabled={game.phase != :revealed} on.click={press()}>
        {game.onward.label}
        <Icon name={icons.arrow_right}/>
      </button>
    } else {
      <button class="primary" disabled={round.mark is :unplaced} on.click={press()}>
        <Icon name={icons.droplets}/> "Lock in and drain"
      </button>
    }
  </header>
}

pub view Refusal() {
  fn press() {
    saving.play_without_saving()
    keys.give_to_picture()
  }

  <div class="alert warning" role="alert">
    <p>
      "Your mark couldn't be saved, so it isn't final. This browser's storage may be full. "
      "Make room and lock it in again, or play new scenes for a score that isn't kept."
    </p>
    <button on.click={press()}>"Play without saving"</button>
  </div>
}
