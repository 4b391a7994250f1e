// What to do next, under the picture, with the controls that help with it.
import ../rules/drill { Drill }
import ../rules/round { Round }
import ../rules/shot { points_per_mm }
import ./game
import ./keys
import ./practice
import ./words

pub view Footer(round: Round, drill: Drill?) {
  live percent = (round.fill * 100.0).round().to_int_clamped(0, 100)

  fn choose_other_image(event: PointerEvent) {
    game.choose_next_image()
    keys.after_click(event)
  }

  fn show_the_way(event: PointerEvent) {
    practice.take_hint()
    keys.after_click(event)
  }

  <footer>
    if round.mark is :final(_) {
      <label class="level">
        <span>"Pour it back"</span>
        <input
          type="range"
          min="0"
          max="100"
          disabled={game.phase != :revealed}
          value={@percent}
          on.input={game.set_fill(F64(value) / 100.0)}
        />
      </label>
      <p>"Point, or use the arrow keys, to trace any light."</p>
    } else if round.mark is :unplaced {
      <p>
        <strong>{words.instruction(round.puzzle.scene.target.thing)}</strong>
        " Click, tap or use the arrow keys."
      </p>
    } else {
      if round.puzzle.images.size > 1 {
        <button on.click={choose_other_image(event)}>"Other image"</button>
      }
      if drill is some(practiced) {
        <button aria-disabled={practiced.is_hinted} on.click={show_the_way(event)}>
          "Show the way"
        </button>
      }
      <p>
        "Drag to adjust, then lock it in."
        if drill is none { " Each millimeter off costs {points_per_mm} of 100 points." }
      </p>
    }
  </footer>
}
