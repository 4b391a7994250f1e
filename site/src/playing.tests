// Steps that the page tests share.
import json
import test_tabs { BrowserTab, css, open_blank_tab, wait }

import ./light/camera { Spot }
import ./light/vessel { Shape }
import ./rules/shot { Shot }
import ./ui/seeds { Seeds }

pub data Screen { width: Int, height: Int, is_touch: Bool = false }

// Opens the page for a player who has already made these shots.
pub fn open_game(shots: List<Shot> = [], seed: Int = 1, screen: Screen? = none) -> BrowserTab {
  tab = open_blank_tab()
  if screen is some(device) {
    if device.is_touch { tab.add_touch_screen() }
    tab.resize(device.width, device.height)
  }

  tab.store(:local, "scorebook", `{"seed":` + "{seed}" + `,"shots":` + json.encode(shots) + "}")
  tab.visit("/")
  tab.set_frame_rate(2)
  wait(200ms)
  tab
}

pub fn open_first_visit() -> BrowserTab {
  tab = open_blank_tab()
  tab.visit("/")
  tab.set_frame_rate(2)
  wait(50ms)
  tab
}

// Opens the page on a later round, for a player who has scored nothing so far.
pub fn open_round(number: Size, seed: Int = 1) -> BrowserTab {
  shots = List.filled(number, Shot { shape: :tumbler, miss_mm: 20, correction: 0 })
  open_game(shots: shots, seed: seed)
}

pub fn mark(tab: BrowserTab, spot: Spot) {
  tab.point_at(css("#marks"), spot.x, spot.y)
  tab.pointer_down()
  tab.pointer_up()
}

pub fn drag_mark(tab: BrowserTab, from: Spot, to: Spot) {
  tab.point_at(css("#marks"), from.x, from.y)
  tab.pointer_down()
  tab.point_at(css("#marks"), to.x, to.y)
  tab.pointer_up()
}

pub fn drain(tab: BrowserTab) {
  tab.click("Lock in and drain")
  wait(4s)
}

pub fn is_drawn_at(tab: BrowserTab, selector: Str, spot: Spot) -> Bool {
  tab.attribute(css(selector), "transform")
    == "translate({spot.x.to_fixed(0)} {spot.y.to_fixed(0)})"
}

pub fn prompt(tab: BrowserTab) -> List<Text> { tab.texts(css(".prompt > *")) }

// With this, a test's first drill has the seed 1, its second has 2, and so on.
pub data CountedSeeds { count: Int = 0 }

pub CountedSeeds is Seeds {
  fn next(edit self) -> Int {
    @count += 1
    @count
  }
}

pub fn practice(tab: BrowserTab, shape: Shape = :tank, thing: Str = "coin", liquid: Str = "honey") {
  tab.click(css("#gauge-{shape.name} button"))
  tab.type("Thing", thing)
  tab.type("Liquid", liquid)
  tab.click("Start")
  wait(50ms)
}

pub fn refill_with(tab: BrowserTab, liquid: Str) {
  tab.type("Refill with", liquid)
  wait(50ms)
}

// One end of a hint's line, which starts at 1 and ends at 2.
pub fn end_of_way(tab: BrowserTab, end: Int) -> Spot {
  [some(x), some(y)] = ["x", "y"].map(
    axis => tab.attribute(css(".way line"), "{axis}{end}")?.to_float()
  ) else panic("the line is drawn")
  Spot { x, y }
}

pub fn go_back(tab: BrowserTab) {
  tab.click(css(".progress button", text: "Back to my flight"))
  wait(50ms)
}

pub fn next_scene(tab: BrowserTab) {
  tab.click("Next scene")
  wait(50ms)
}

// What the top of the page says of the flight, or of the drill.
pub fn progress(tab: BrowserTab) -> List<Text> {
  tab.texts(css("#round-number, #total, #scene-number"))
}

pub fn readings(tab: BrowserTab) -> List<Text> { tab.texts(css(".reading")) }
