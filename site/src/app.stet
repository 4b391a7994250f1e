import site
import widgets/dialog

import ./diagram/labels { Labels }
import ./diagram/pen { Pen }
import ./light/hit
import ./light/optics
import ./rules/deal
import ./rules/drill { Drill }
import ./rules/round { Round }
import ./rules/scorebook { Scorebook }
import ./ui/drills { Chooser, DrillProgress, Summary }
import ./ui/explainer { Explainer }
import ./ui/flights
import ./ui/game
import ./ui/practice
import ./ui/results { Progress, Results }
import ./ui/saving
import ./ui/scoreboard { Scoreboard }
import ./ui/seeds { RandomSeeds, Seeds }
import ./ui/stage { Stage }

const config = site.Config { base: "./", wasm: ["site/src/paint/render", "site/src/rules/images"] }

with Seeds = RandomSeeds {}

// Nothing on the page follows or bends light, except by way of the one tracer.
claim never uses hit.first_hit except [optics.trace]
claim never uses optics.refract except [optics.trace]

// Nothing else opens a round, makes a mark final, scores it, shows its outcome, writes the saved
// score or clears it.
claim never uses Round.new except [flights.deal_next, Drill.new, Drill.next]
claim never uses Round.commit except [flights.commit_mark, Drill.commit]
claim never uses Scorebook.record except [saving.enter]
claim never uses saving.enter except [flights.commit_mark]
claim never uses flights.show_outcome except [flights.commit_mark]

claim never uses Storage.set except [
  saving.enter,
  saving.ask_to_start_over,
  saving.rejoin_other_tabs,
]

claim never uses saving.ask_to_start_over except [Scoreboard]

// Apart from its own draining, a flight's round is only played through the switch in game.stet,
// whose claims keep drills away from it.
claim never uses flights.commit_mark except [game.lock_in_flight]
claim never uses flights.make except [game.make, flights.drain]

// A flight's rounds are dealt for the flight alone, so no drill can show one.
claim never uses deal.deal except [flights.deal_next]

// Only a drill's round can be refilled.
claim never uses Round.refill except [Drill.refill]

// All of the diagram's text is laid out, so that none is cut off or covered.
claim never uses Pen.write except [Labels.write]

view Page() {
  <div class="page dark">
    <header class="masthead">
      <h1>"Where the Straw " <em>"Really"</em> " Ends"</h1>
      if game.mode == :drill {
        <DrillProgress/>
      } else if game.round is not none {
        <Progress flight={flights.current}/>
      }
    </header>
    // Going back to the flight can swap one round for another with no change of phase. The key
    // makes the views start afresh even then, so the round scrolls into view, the picture takes the
    // keys, and neither canvas goes on showing the drill's scene.
    <main key={game.mode}>
      if game.round is some(round) {
        <Stage round={round} drill={practice.drill}/>
        <aside>
          <Explainer round={round}/>
          <Scoreboard/>
        </aside>
      } else {
        <p class="muted">
          "Pouring the first {if game.mode == :drill { "scene" } else { "round" }}…"
        </p>
      }
    </main>
    if flights.shows_results { <Results flight={flights.current}/> }
    if practice.shows_summary and practice.drill is some(drill) { <Summary drill={drill}/> }
    if practice.asked_about is some(shape) { <Chooser shape={shape}/> }
    <dialog.ConfirmDialog/>
  </div>
}
