// What happens when the score can't be saved.
import test_tabs { BrowserTab, css, wait }

import ./light/camera { Spot }
import ./playing { drain, is_drawn_at, mark, open_game, prompt }

with test_tabs

const tip = Spot { x: 342, y: 418 }
const no_marks = `{"seed":77,"shots":[]}`

fn progress(tab: BrowserTab) -> List<Text> { tab.texts(css("#round-number, #total")) }

fn gives_nothing_away(tab: BrowserTab) -> Bool {
  tab.is_visible("Where does the straw really end?")
    and progress(tab) == ["Round 1 of 8", "0 points"]
    and tab.count(css(".ring.seemed, .ring.truth, .dot, .legend .path, .level")) == 0
}

test "a mark that can't be saved isn't final, until there's room for it" {
  set_time_limit(2m)
  tab = open_game(seed: 77)
  tab.set_storage_full(true)
  for is_reloaded in [false, true] {
    if is_reloaded { tab.reload() }
    wait(50ms)
    mark(tab, tip)
    always(() => gives_nothing_away(tab), () => drain(tab))
    expect tab.has_text(css(".stage [role=alert]"), "couldn't be saved")
    expect is_drawn_at(tab, ".crosshair", tip) and tab.stored(:local, "scorebook") == no_marks
  }

  tab.set_storage_full(false)
  drain(tab)
  expect prompt(tab) == ["You corrected too little", "Off by 16 mm, for 20 points."]
  expect tab.count(css(".stage [role=alert]")) == 0
  tab.reload()
  wait(50ms)
  expect progress(tab) == ["Round 2 of 8", "20 points"]
}
