import site

import ./ui/explainer { Explainer }
import ./ui/game
import ./ui/stage { Stage }

const config = site.Config { base: "./", wasm: ["site/src/paint/render", "site/src/rules/images"] }

view Page() {
  <div class="page dark">
    <header class="masthead">
      <h1>"Where the Straw " <em>"Really"</em> " Ends"</h1>
    </header>
    <main>
      if game.current is some(round) {
        <Stage round={round}/>
        <aside>
          <Explainer round={round}/>
        </aside>
      } else {
        <p class="muted">"Pouring the first round…"</p>
      }
    </main>
  </div>
}
