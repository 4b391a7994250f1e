import site
import widgets/dialog

import ./ui/explainer { Explainer }
import ./ui/game
import ./ui/scoreboard { Scoreboard }
import ./ui/stage { Stage }

const config = site.Config { base: "./", wasm: ["site/src/paint/render", "site/src/rules/images"] }

view Page() {
  <div class="page dark">
    <header class="masthead">
      <h1>"Where the Straw " <em>"Really"</em> " Ends"</h1>
    </header>
    <main>
      if game.current is some(round) {
        <Stage round={round}/>
        <aside>
          <Explainer round={round}/>
          <Scoreboard/>
        </aside>
      } else {
        <p class="muted">"Pouring the first round…"</p>
      }
    </main>
    <dialog.ConfirmDialog/>
  </div>
}
