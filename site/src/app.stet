import site
import widgets/dialog

import ./light/hit
import ./light/optics
import ./ui/explainer { Explainer }
import ./ui/game
import ./ui/results { Progress, Results }
import ./ui/scoreboard { Scoreboard }
import ./ui/stage { Stage }

const config = site.Config { base: "./", wasm: ["site/src/paint/render", "site/src/rules/images"] }

// Nothing on the page follows or bends light, except by way of the one tracer.
claim never uses hit.first_hit except [optics.trace]
claim never uses optics.refract except [optics.trace]

view Page() {
  <div class="page dark">
    <header class="masthead">
      <h1>"Where the Straw " <em>"Really"</em> " Ends"</h1>
      if game.current is not none { <Progress flight={game.flight}/> }
    </header>
    <main>
      if game.current is some(round) {
        <Stage round={round}/>
        <aside>
          <Explainer round={round}/>
          <Scoreboard/>
        </aside>
      } else {
        <p class="muted">"Pouring the first round…"</p>
      }
    </main>
    if game.shows_results { <Results flight={game.flight}/> }
    <dialog.ConfirmDialog/>
  </div>
}
