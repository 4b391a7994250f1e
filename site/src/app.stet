import site

import ./rules/deal { Ticket }
import ./ui/picture { Picture }

const config = site.Config { base: "./", wasm: ["site/src/paint/render"] }

var number: Size = 0
live puzzle = deal.deal(Ticket { seed: 1, number: @number })

view Page() {
  <main>
    <button on.click={@number += 1}>"Next round"</button>
    <Picture scene={@puzzle.scene} fill={1}/>
  </main>
}
