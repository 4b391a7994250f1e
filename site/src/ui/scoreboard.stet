// The running score, which shows which way the player leans with each shape of vessel.
import icons { Icon }

import ../light/vessel { Shape }
import ../rules/habit { Habit, habit_with, remembered_marks }
import ../rules/shot { lean_of }
import ./flights
import ./game
import ./practice
import ./saving
import ./words

pub view Scoreboard() {
  <section class="panel">
    <header>
      <h2>"How much you correct"</h2>
      <button
        class="ghost small"
        disabled={not game.can_start_over}
        on.click={await saving.ask_to_start_over()}
      >
        "Start over"
      </button>
    </header>
    <ul>
      for shape in Shape.all {
        <Gauge shape={shape} habit={habit_with(shape, flights.shots)}/>
      }
      <li class="scale" aria-hidden="true">
        <div><span>"not at all"</span> <span>"exactly"</span> <span>"double"</span></div>
      </li>
    </ul>
    <p>
      "The dots are your last {remembered_marks} marks on each vessel, and the bar is their average."
    </p>
  </section>
}

view Gauge(shape: Shape, habit: Habit?) {
  <li id="gauge-{shape.name}" data-lean={habit.map(known => lean_of(known.average).name)}>
    <span id="name-{shape.name}" class="name"><ShapeIcon shape={shape}/> {shape.title}</span>
    <div class="track" aria-hidden="true">
      if habit is some(known) {
        <span
          class="bar"
          style.left="{along(min(known.average, 100))}%"
          style.width="{along((known.average - 100).abs())}%"
        ></span>
        for i, correction in known.corrections key i {
          <span class="dot" style.left="{along(correction)}%"></span>
        }
      }
    </div>
    <span class="reading">{words.gauge_reading(habit)}</span>
    <button
      class="small"
      aria-describedby="name-{shape.name}"
      disabled={not game.can_switch}
      on.click={practice.ask_about(shape)}
    >
      "Practice"
    </button>
  </li>
}

// A correction of 100% is halfway along the track.
fn along(correction: Int) -> F64 { F64(correction) / 2.0 }

pub view ShapeIcon(shape: Shape) {
  match shape {
    :tumbler => <Icon name={icons.glass_water}/>
    :tank => <Icon name={icons.box}/>
    :bowl => <Icon name={icons.flask_round}/>
    :prism => <Icon name={icons.triangle}/>
  }
}
