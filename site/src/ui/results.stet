// The flight's progress, and its results once it's over.
import widgets/dialog

import ../rules/deal { flight_size }
import ../rules/flight { Flight, perfect_total }
import ../rules/habit { weakest_shape }
import ../rules/shot { lean_of }
import ./flights
import ./keys
import ./practice
import ./saving
import ./scoreboard { ShapeIcon }

pub view Progress(flight: Flight) {
  live place = flights.ticket.number % flight_size

  <div class="progress">
    <span id="round-number">"Round {@place + 1} of {flight_size}"</span>
    <ol class="pips" aria-hidden="true">
      for i in 0..flight_size {
        <li class.now={i == @place}>
          if flight.shots.get(i) is some(shot) { <span style.height="{shot.points()}%"></span> }
        </li>
      }
    </ol>
    <strong id="total">"{flight.total()} points"</strong>
    if not saving.is_saving { <span class="badge warning">"Not saved"</span> }
  </div>
}

pub view Results(flight: Flight) {
  fn play_again() {
    flights.deal_next()
    keys.give_to_picture()
  }

  <dialog.Dialog class="results" aria-label="Results" on.close={flights.close_results()}>
    <p class="muted">"Tasting flight {flight.number}"</p>
    <h2>{player_title(flight.total())}</h2>
    <p id="summary">
      <strong>"{flight.total()} of {perfect_total} points."</strong> {comparison(flight)}
    </p>
    <ol class="rounds">
      for i, shot in flight.shots key i {
        <li>
          <div class="glass"><span style.height="{shot.points()}%"></span></div>
          <strong>"{shot.points()}"</strong>
          <span class="vessel"><ShapeIcon shape={shot.shape}/> {shot.shape.title}</span>
          <small>{lean_of(shot.correction).label}</small>
        </li>
      }
    </ol>
    <button class="primary" autofocus on.click={play_again()}>"Pour {flight_size} more"</button>
    if weakest_shape(flights.shots) is some(shape) {
      <button on.click={practice.ask_about(shape)}>"Practice the {shape.name}"</button>
    }
  </dialog.Dialog>
}

// Herons, kingfishers and archerfish all have to aim through the water's surface to eat.
table player_title(total: Int) -> Str {
  ..=249    => "The fish are safe from you"
  250..=449 => "You have the eye of a young heron"
  450..=649 => "You have the eye of a kingfisher"
  else      => "You have the eye of an archerfish"
}

fn comparison(flight: Flight) -> Text {
  best = flight.earlier_best else return ""
  if flight.total() > best { " That beats your best of {best}." } else { " Your best is {best}." }
}
