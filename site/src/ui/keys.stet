// Who has the keys, and what they do in the picture.
//
// - The picture takes the keys as each scene shows, and after any button that moves play on.
// - A control that leaves the mark open hands them back after a click. After a key it doesn't, or a
//   second Enter would lock the mark in, and the arrows couldn't go through a menu.
// - If such a control goes away, the question holds them, and passes on only the arrows.
// - A dialog has them while it's open, and the browser gives them back when it closes. Any other
//   control, such as the slider, simply keeps them.
import ../rules/round { Round }
import ./game
import ./practice

// The picture's `autofocus`, which acts each time that this turns true.
pub live is_pictures_turn = game.phase == :aiming

pub fn give_to_picture() { Window.focus("board") }

pub fn after_click(click: PointerEvent) { hand_back(device_of(click)) }

// For a button that's gone once it has been pressed.
pub fn after_last_click(click: PointerEvent) { hand_back(device_of(click), can_keep: false) }

// A select's change doesn't say what made it, so this remembers what touched it last.
pub view Menu(children: view(), ...select) {
  var device = Device.keyboard

  <select
    ...
    on.pointerdown={@device = :pointer}
    on.keydown={@device = :keyboard}
    on.change={hand_back(@device)}
  >
    children()
  </select>
}

type Device = pointer | keyboard

// Enter and Space click a button too, but with a count of zero.
fn device_of(click: PointerEvent) -> Device {
  if click.click_count > 0 { :pointer } else { :keyboard }
}

fn hand_back(device: Device, can_keep: Bool = true) {
  match device {
    :pointer => give_to_picture()
    :keyboard => if not can_keep { Window.focus("prompt") }
  }
}

pub fn press_in_question(event: KeyEvent) {
  if not event.key.starts_with("Arrow") { return }
  press_in_picture(event)
  give_to_picture()
}

pub fn press_in_picture(event: KeyEvent) {
  if event.alt or event.ctrl or event.meta { return }
  step = step_for(event)
  match event.key {
    "ArrowLeft" => game.nudge(-step, 0)
    "ArrowRight" => game.nudge(step, 0)
    "ArrowUp" => game.nudge(0, -step)
    "ArrowDown" => game.nudge(0, step)
    "n" | "N" => if not event.repeat { game.choose_next_image() }
    "h" | "H" => practice.take_hint()
    "Enter" => if not event.repeat { game.go_on() }
    else => return
  }

  event.prevent_default()
}

// One press moves as finely as a mouse can, and a key that is held goes faster.
fn step_for(event: KeyEvent) -> F64 {
  if event.shift { 20.0 } else if event.repeat { 4.0 } else { 1.0 }
}

// What a screen reader calls the picture.
pub fn description(round: Round, is_drill: Bool) -> Text {
  if round.mark is :final(_) {
    return "The picture. The arrow keys trace its light, and Enter goes on."
  }

  choosing = if round.puzzle.images.size > 1 { " N chooses another image," } else { "" }
  hinting = if is_drill { " H shows the way." } else { "" }
  "The picture. The arrow keys move your mark,{choosing} and Enter locks it in.{hinting}"
}
