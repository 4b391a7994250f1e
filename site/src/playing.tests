// Steps that the page tests share. The spots that they share are in known.tests.
import json
import test_tabs { BrowserTab, css, open_blank_tab, open_tab, wait }

import ./known { low_tip }
import ./light/camera { Spot }
import ./light/vessel { Shape }
import ./rules/shot { Shot }
import ./ui/seeds { Seeds }

pub const refill_menu = "Refill with"
pub const reflection_note = "The glass also mirrors it. You can't aim from a reflection."

pub const nine_liquids =
  "water, mint cordial, blue syrup, rose syrup, honey, water over mint cordial, "
    + "water over blue syrup, water over rose syrup, water over honey"

// `is_touch` tells the page that it has a touch screen. A test's fingers work without it.
pub data Screen { width: Int, height: Int, is_touch: Bool = false }

pub const upright_phone = Screen { width: 390, height: 800, is_touch: true }
pub const sideways_phone = Screen { width: 667, height: 320, is_touch: true }
pub const narrow_screen = Screen { width: 340, height: 700 }

// Whether it's a touch screen stays as it was when the page opened.
pub fn resize(tab: BrowserTab, screen: Screen) { tab.resize(screen.width, screen.height) }

fn score_of(seed: Int, shots: List<Shot>) -> Text {
  `{"seed":` + "{seed}" + `,"shots":` + json.encode(shots) + "}"
}

pub fn no_marks(seed: Int) -> Text { score_of(seed, []) }

pub fn saved_score(tab: BrowserTab) -> Text? { tab.stored(:local, "scorebook") }

// Replaces or clears the saved score, as another tab would.
pub fn save_elsewhere(tab: BrowserTab, score: Str?) {
  tab.store(:local, "scorebook", score)
  wait(50ms)
}

// Opens the page for a player who has already made these shots.
pub fn open_game(shots: List<Shot> = [], seed: Int = 1, screen: Screen? = none) -> BrowserTab {
  tab = open_blank_tab()
  if screen is some(device) {
    if device.is_touch { tab.add_touch_screen() }
    resize(tab, device)
  }

  tab.store(:local, "scorebook", score_of(seed, shots))
  tab.visit("/")
  tab.set_frame_rate(2)
  wait(200ms)
  tab
}

pub fn open_first_visit() -> BrowserTab {
  tab = open_blank_tab()
  tab.visit("/")
  tab.set_frame_rate(2)
  wait(50ms)
  tab
}

// Opens the page on a later round, for a player who has scored nothing so far.
pub fn open_round(number: Size, seed: Int = 1) -> BrowserTab {
  shots = List.filled(number, Shot { shape: :tumbler, miss_mm: 20, correction: 0 })
  open_game(shots: shots, seed: seed)
}

pub fn open_other_tab() -> BrowserTab {
  tab = open_tab("/")
  wait(50ms)
  tab
}

pub fn reload(tab: BrowserTab) {
  tab.reload()
  wait(50ms)
}

pub fn point_at(tab: BrowserTab, spot: Spot) { tab.point_at(css("#marks"), spot.x, spot.y) }

pub fn mark(tab: BrowserTab, spot: Spot) {
  point_at(tab, spot)
  tab.pointer_down()
  tab.pointer_up()
}

pub fn drag_mark(tab: BrowserTab, from: Spot, to: Spot) {
  point_at(tab, from)
  tab.pointer_down()
  point_at(tab, to)
  tab.pointer_up()
}

pub fn tap_at(tab: BrowserTab, spot: Spot) {
  tab.finger_down(css("#marks"), spot.x, spot.y)
  tab.finger_up()
}

// Marks a spot and locks it in, without waiting for the draining.
pub fn lock_in(tab: BrowserTab, spot: Spot) {
  mark(tab, spot)
  tab.click("Lock in and drain")
}

// If the mark is taken, this returns where the target seemed to be, which tells scenes apart.
pub fn try_to_reveal(tab: BrowserTab, spot: Spot) -> Text? {
  lock_in(tab, spot)
  if tab.count(css(".ring.seemed")) == 0 { return none }
  tab.attribute(css(".ring.seemed"), "transform")
}

pub fn reveal_scene(tab: BrowserTab, spot: Spot) -> Text {
  try_to_reveal(tab, spot) else panic("the mark was taken")
}

// Locks in the mark that's placed, and waits until the vessel is empty.
pub fn drain(tab: BrowserTab) {
  tab.click("Lock in and drain")
  wait(4s)
}

pub fn next_round(tab: BrowserTab) {
  tab.click("Next round")
  wait(50ms)
}

pub fn start_over(tab: BrowserTab) {
  tab.click("Start over")
  tab.click("Clear my score")
  wait(50ms)
}

pub fn play_without_saving(tab: BrowserTab) {
  tab.click("Play without saving")
  wait(50ms)
}

pub fn open_without_saving() -> BrowserTab {
  tab = open_game(seed: 77)
  tab.set_storage_full(true)
  lock_in(tab, low_tip)
  expect not tab.is_visible("Not saved")
  play_without_saving(tab)
  tab
}

pub fn is_drawn_at(tab: BrowserTab, selector: Str, spot: Spot) -> Bool {
  tab.attribute(css(selector), "transform")
    == "translate({spot.x.to_fixed(0)} {spot.y.to_fixed(0)})"
}

pub fn is_refused(tab: BrowserTab) -> Bool {
  tab.count(css(".stage [role=alert]")) == 1 and tab.count(css(".ring.seemed")) == 0
}

pub fn prompt(tab: BrowserTab) -> List<Text> { tab.texts(css(".prompt > *")) }

// With this, a test's first drill has the seed 1, its second has 2, and so on.
pub data CountedSeeds { count: Int = 0 }

pub CountedSeeds is Seeds {
  fn next(edit self) -> Int {
    @count += 1
    @count
  }
}

pub fn practice(tab: BrowserTab, shape: Shape = :tank, thing: Str = "coin", liquid: Str = "honey") {
  tab.click(css("#gauge-{shape.name} button"))
  tab.type("Thing", thing)
  tab.type("Liquid", liquid)
  tab.click("Start")
  wait(50ms)
}

pub fn refill_with(tab: BrowserTab, liquid: Str) {
  tab.type(refill_menu, liquid)
  wait(50ms)
}

// One end of a hint's line, which starts at 1 and ends at 2.
pub fn end_of_way(tab: BrowserTab, end: Int) -> Spot {
  [some(x), some(y)] = ["x", "y"].map(
    axis => tab.attribute(css(".way line"), "{axis}{end}")?.to_float()
  ) else panic("the line is drawn")
  Spot { x, y }
}

pub fn go_back(tab: BrowserTab) {
  tab.click(css(".progress button", text: "Back to my flight"))
  wait(50ms)
}

pub fn next_scene(tab: BrowserTab) {
  tab.click("Next scene")
  wait(50ms)
}

// What the top of the page says of the flight, or of the drill.
pub fn progress(tab: BrowserTab) -> List<Text> {
  tab.texts(css("#round-number, #total, #scene-number"))
}

pub fn readings(tab: BrowserTab) -> List<Text> { tab.texts(css(".reading")) }

pub const main_button = ".stage header button"

// Layout is in fractions of a pixel and scrolling isn't, so half a pixel may be lost.
pub fn is_in_view(tab: BrowserTab, screen: Screen, selector: Str) -> Bool {
  box = tab.bounding_box(css(selector))
  box.x >= 0.0
    and box.y >= -0.5
    and box.x + box.width <= F64(screen.width)
    and box.y + box.height <= F64(screen.height) + 0.5
}

// Which of the question or verdict, the picture and the main button can't be seen in full.
pub fn out_of_view(tab: BrowserTab, screen: Screen) -> Text {
  ["#prompt", "#picture", main_button].filter(part => not is_in_view(tab, screen, part)).join(", ")
}
