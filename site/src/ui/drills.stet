// Choosing a drill, and how far it has got.
import widgets/dialog

import ../light/target { Thing }
import ../light/vessel { Shape }
import ../rules/choice { Choice, Drink, is_offered }
import ../rules/drill { drill_size }
import ./game
import ./practice
import ./words

pub view Chooser(shape: Shape) {
  // Every vessel offers the straw.
  var thing = Thing.straw
  var drink = Drink.water

  <dialog.Dialog class="drill" aria-labelledby="chooser-title" on.close={practice.ask_about(none)}>
    <h2 id="chooser-title">"Practice the {shape.name}"</h2>
    <p class="muted">"A drill doesn't count toward your score or gauges."</p>
    <form on.submit={practice.start(Choice { shape, thing: @thing, drink: @drink })}>
      <label>
        "Thing"
        <select value={edit @thing}>
          for option in Thing.all {
            if is_offered(shape, option) { <option value={option.name}>{option.name}</option> }
          }
        </select>
      </label>
      <label>
        "Liquid"
        <select value={edit @drink}>
          for option in Drink.all {
            <option value={option.name}>{words.name_of_drink(option.liquids)}</option>
          }
        </select>
      </label>
      <footer>
        <button type="button" on.click={practice.ask_about(none)}>"Cancel"</button>
        <button class="primary">"Start"</button>
      </footer>
    </form>
  </dialog.Dialog>
}

pub view DrillProgress() {
  <div class="progress">
    <span id="scene-number">"Practice {practice.current?.number() else 1} of {drill_size}"</span>
    <BackButton/>
  </div>
}

view BackButton() {
  // A click hands the keys to the picture. Enter doesn't, or a second would lock the flight's mark
  // in.
  fn press(event: PointerEvent) {
    practice.end()
    Window.focus(if event.click_count > 0 { "board" } else { "prompt" })
  }

  <button disabled={game.stage == :draining} on.click={press(event)}>"Back to my flight"</button>
}
