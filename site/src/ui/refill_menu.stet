// A drill's menu for trying its scene in another liquid.
import ../rules/choice { Drink }
import ./keys
import ./practice
import ./words

pub view RefillMenu(drink: Drink) {
  live offered: List<Drink> = practice.refills else [drink]

  <div class="refill">
    <label for="refill">"Refill with"</label>
    <keys.Menu
      id="refill"
      aria-describedby="refill-note"
      value={drink}
      on.change={practice.refill(value)}
    >
      for option in Drink.all {
        <option value={option.name} disabled={not @offered.has(option)}>
          {words.name_of_drink(option.liquids)}
        </option>
      }
    </keys.Menu>
    <p id="refill-note">
      if practice.refills is none {
        "Trying the other liquids…"
      } else if @offered.size < Drink.all.size {
        "A grayed liquid would make this scene unfair."
      } else {
        "Only the liquid changes."
      }
    </p>
  </div>
}
