// The side diagram, with its controls and the words that go with it.
import browser

import ../diagram/drawing
import ../diagram/pen { CanvasPen, Pen }
import ../diagram/projection { Vantage, diagram_height, diagram_width }
import ../rules/round { Round }
import ./game
import ./words

const swing_ms = 700.0

pub view Explainer(round: Round) {
  var is_from_above = round.mark is :final(_) and is_shift_sideways(round)
  var is_close = false
  var vantage = Vantage {}
  var width = 0

  // The diagram turns to whichever view shows the shift best, and then moves in for a closer look.
  task follow_round {
    restart on game.phase

    @is_close = game.phase == :revealed
    if game.phase == :aiming { @is_from_above = false }
    if game.phase == :draining { @is_from_above = is_shift_sideways(round) }
  }

  task swing {
    restart on @is_from_above, @is_close

    from = @vantage
    to = Vantage { tilt: if @is_from_above { 1 } else { 0 }, zoom: if @is_close { 1 } else { 0 } }
    if Window.matches_media("(prefers-reduced-motion: reduce)") { @vantage = to }
    start = await Window.next_frame()
    while @vantage != to {
      @vantage = from.toward(to, (await Window.next_frame() - start) / swing_ms)
    }
  }

  task redraw {
    restart on round, @vantage, @width, game.phase, game.probe

    await next_draw()
    context = document.element("canvas#diagram").get_context("2d") else return
    progress = if game.phase == :draining { 1.0 - round.fill } else { 1.0 }
    with Pen = CanvasPen { context } { drawing.draw(round, @vantage, progress, game.probe) }
  }

  <section class="panel">
    <header>
      <h2>"The light"</h2>
      <div class="segmented" role="group" aria-label="View">
        <button class="small" aria-pressed={not @is_from_above} on.click={@is_from_above = false}>
          "Side"
        </button>
        <button class="small" aria-pressed={@is_from_above} on.click={@is_from_above = true}>
          "Above"
        </button>
      </div>
      <label><input type="checkbox" role="switch" checked={edit @is_close}/> "Close-up"</label>
    </header>
    <canvas
      id="diagram"
      style.aspect-ratio={diagram_width / diagram_height}
      on.mount={ResizeObserver(_ => @width = element.client_width).observe(element)}
      role="img"
      aria-label="A diagram of the vessel, with your eye to the left"
    ></canvas>
    <Legend is_final={round.mark is :final(_)}/>
    <p class="story">
      if round.mark is :final(aim) and game.outcome is some(shot) {
        {words.explanation(round.puzzle, aim, shot)}
      } else {
        {words.lesson(round.puzzle.scene)}
      }
    </p>
  </section>
}

view Legend(is_final: Bool) {
  <ul class="legend">
    if is_final {
      <li class="path">"Light, before draining"</li>
      <li class="seemed">"Where it seemed"</li>
    }
    <li class="aim">"Your mark"</li>
    if game.probe is not none { <li class="probe">"Pointer"</li> }
  </ul>
}

fn is_shift_sideways(round: Round) -> Bool {
  aim = round.aim() else return false
  (image, truth) = (aim.image, round.puzzle.truth())
  (image.x - truth.x).abs() > (image.y - truth.y).abs()
}
