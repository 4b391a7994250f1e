// Choosing a drill, how far it has got, and its summary once it's over.
import fields
import extra/data_table
import widgets/dialog

import ../light/target { Thing }
import ../light/vessel { Shape }
import ../rules/choice { Choice, Drink, is_offered }
import ../rules/drill { Drill, drill_size, unaided_average }
import ../rules/habit { habit_with }
import ./flights
import ./game
import ./keys
import ./practice
import ./words

pub view Chooser(shape: Shape) {
  // Every vessel offers the straw.
  var thing = Thing.straw
  var drink = Drink.water

  <dialog.Dialog class="drill" aria-labelledby="chooser-title" on.close={practice.ask_about(none)}>
    <h2 id="chooser-title">"Practice the {shape.name}"</h2>
    <p class="muted">"A drill doesn't count toward your score or gauges."</p>
    <form on.submit={game.start_drill(Choice { shape, thing: @thing, drink: @drink })}>
      <label>
        "Thing"
        <select value={edit @thing}>
          for option in Thing.all {
            if is_offered(shape, option) { <option value={option.name}>{option.name}</option> }
          }
        </select>
      </label>
      <label>
        "Liquid"
        <select value={edit @drink}>
          for option in Drink.all {
            <option value={option.name}>{words.name_of_drink(option.liquids)}</option>
          }
        </select>
      </label>
      <footer>
        <button type="button" on.click={practice.ask_about(none)}>"Cancel"</button>
        <button class="primary">"Start"</button>
      </footer>
    </form>
  </dialog.Dialog>
}

pub view DrillProgress() {
  <div class="progress">
    <span id="scene-number">"Practice {practice.drill?.number() else 1} of {drill_size}"</span>
    <BackButton/>
  </div>
}

pub data SummaryRow { scene: Int, liquid: Text, miss: Text, correction: Text, hint: Text }
pub SummaryRow is fields.Fields

pub view Summary(drill: Drill) {
  live rows = List.filled_by(drill.attempts.size, i => {
    attempt = drill.attempts[i]
    SummaryRow {
      scene: i + 1,
      liquid: words.name_of_drink(attempt.drink.liquids),
      miss: "{attempt.shot.miss_mm} mm",
      correction: "{attempt.shot.correction}%",
      hint: if attempt.is_hinted { "yes" } else { "no" },
    }
  })

  live columns = [
    data_table.column("scene", "Scene", sortable: false),
    data_table.column("liquid", "Liquid", sortable: false, cell_class: "liquid"),
    data_table.column("miss", "Off by", sortable: false, numeric: true),
    data_table.column("correction", "Correction", sortable: false, numeric: true),
    data_table.column("hint", "Hint", sortable: false),
  ]

  live table = data_table.table(@rows, row => "{row.scene}", @columns)
  live habit = habit_with(drill.choice.shape, flights.shots)

  <dialog.Dialog
    class="drill summary"
    aria-labelledby="summary-title"
    on.close={practice.close_summary()}
  >
    <h2 id="summary-title">"Your {drill.choice.shape.name} practice"</h2>
    <p id="averages">{words.drill_summary(unaided_average(drill.attempts), @habit)}</p>
    <data_table.Table table={@table} label="Your marks" cards={false}/>
    <footer>
      <BackButton/>
      <button class="primary" autofocus on.click={game.start_drill(drill.choice)}>"Again"</button>
    </footer>
  </dialog.Dialog>
}

view BackButton() {
  fn press(event: PointerEvent) {
    game.end_drill()
    keys.after_last_click(event)
  }

  <button disabled={not game.can_switch} on.click={press(event)}>"Back to my flight"</button>
}
