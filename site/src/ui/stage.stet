// The picture, with the question above it and the player's mark on it.
import icons { Icon }

import ../light/camera { Spot, picture_height, picture_width }
import ../rules/choice { Drink }
import ../rules/round { Round }
import ../rules/shot { points_per_mm }
import ./game
import ./keys
import ./marks { AimingFrom, Answer, Crosshair, Hint, Probe }
import ./picture { Picture }
import ./practice
import ./saving
import ./words

pub view Stage(round: Round) {
  task follow_round {
    restart on game.phase

    // On an upright phone, the button that goes on is under the picture.
    if game.phase == :draining { Window.scroll_into_view("go-on") }
    if game.phase is :aiming | :draining { bring_into_view() }
  }

  <section class="stage">
    <Prompt round={round}/>
    if game.is_refused { <Refusal/> }
    <Board round={round}/>
    if practice.drill is some(drill) and round.mark is not :final(_) {
      <RefillMenu drink={drill.drink}/>
    }
    <Controls round={round}/>
    if round.puzzle.shows_reflection and round.mark is not :final(_) {
      <p class="reflection">"The glass also mirrors it. You can't aim from a reflection."</p>
    }
  </section>
}

// Scrolls no further than it has to. The words come last, so they win if there's no room for both.
fn bring_into_view() {
  Window.scroll_into_view("board")
  Window.scroll_into_view("prompt")
}

view Prompt(round: Round) {
  fn press() {
    game.go_on()
    keys.give_to_picture()
  }

  <header>
    <div
      id="prompt"
      class="prompt"
      role="status"
      tabindex="-1"
      on.keydown={keys.press_in_question(event)}
    >
      if game.phase == :draining {
        <h2>"Draining…"</h2>
        <p>"The {round.puzzle.scene.target.thing.label} stays put. Only its image moves."</p>
      } else if game.outcome is some(shot) {
        <h2>{words.headline(shot)}</h2>
        if practice.drill is some(drill) {
          <p>{words.practice_result_of(shot, drill.is_hinted)}</p>
        } else {
          <p>{words.result_of(shot)}</p>
        }
      } else {
        <h2>{words.question(round.puzzle.scene.target.thing)}</h2>
        <p>{words.setting(round.puzzle)}</p>
      }
    </div>
    if round.mark is :final(_) {
      <button id="go-on" class="primary" disabled={game.phase != :revealed} on.click={press()}>
        {game.onward.label}
        <Icon name={icons.arrow_right}/>
      </button>
    } else {
      <button class="primary" disabled={round.mark is :unplaced} on.click={press()}>
        <Icon name={icons.droplets}/> "Lock in and drain"
      </button>
    }
  </header>
}

view Refusal() {
  fn press() {
    saving.play_without_saving()
    keys.give_to_picture()
  }

  <div class="alert warning" role="alert">
    <p>
      "Your mark couldn't be saved, so it isn't final. This browser's storage may be full. "
      "Make room and lock it in again, or play new scenes for a score that isn't kept."
    </p>
    <button on.click={press()}>"Play without saving"</button>
  </div>
}

view Board(round: Round) {
  // The pointer that is dragging the mark.
  var holder: Int? = none

  // A browser also sends it a touch that only comes near, such as a swipe along its edge.
  fn grab(event: PointerEvent) {
    if event.button != 0 or not spot_under(event).is_in_picture() { return }
    @holder = event.id
    game.choose_image_at(spot_under(event))
    follow(event)
  }

  fn follow(event: PointerEvent) {
    if @holder == event.id { game.place_mark(spot_under(event)) }
    game.set_probe(spot_under(event))
  }

  fn let_go(event: PointerEvent) {
    if @holder == event.id { @holder = none }
  }

  <div
    id="board"
    class.aiming={game.phase == :aiming}
    tabindex="0"
    autofocus={keys.is_pictures_turn}
    role="application"
    aria-label={keys.description(round, practice.drill is not none)}
    on.keydown={keys.press_in_picture(event)}
  >
    <Picture scene={round.puzzle.scene} fill={round.fill}/>
    <svg
      id="marks"
      viewBox="0 0 {picture_width} {picture_height}"
      on.pointerdown={grab(event)}
      on.pointermove={follow(event)}
      on.pointerup={let_go(event)}
      on.pointercancel={let_go(event)}
      on.pointerleave={if not event.touch { game.set_probe(none) }}
    >
      if practice.drill?.way() is some(way) { <Hint way={way}/> }
      if round.aim() is some(aim) {
        if round.mark is :final(_) {
          <Answer aim={aim} truth={round.puzzle.truth()} shows_truth={game.phase != :draining}/>
        } else if round.puzzle.images.size > 1 {
          <AimingFrom aim={aim}/>
        }
        <Crosshair spot={aim.mark}/>
      }
      if game.probe is some(spot) { <Probe spot={spot}/> }
    </svg>
  </div>
}

fn spot_under(event: PointerEvent) -> Spot {
  scale = F64(picture_width) / event.width
  Spot { x: event.x * scale, y: event.y * scale }
}

view RefillMenu(drink: Drink) {
  live offered: List<Drink> = practice.refills else [drink]

  <div class="refill">
    <label for="refill">"Refill with"</label>
    <keys.Menu
      id="refill"
      aria-describedby="refill-note"
      value={drink}
      on.change={practice.refill(value)}
    >
      for option in Drink.all {
        <option value={option.name} disabled={not @offered.has(option)}>
          {words.name_of_drink(option.liquids)}
        </option>
      }
    </keys.Menu>
    <p id="refill-note">
      if practice.refills is none {
        "Trying the other liquids…"
      } else if @offered.size < Drink.all.size {
        "A grayed liquid would make this scene unfair."
      } else {
        "Only the liquid changes."
      }
    </p>
  </div>
}

view Controls(round: Round) {
  live percent = (round.fill * 100.0).round().to_int_clamped(0, 100)

  fn choose_other_image(event: PointerEvent) {
    game.choose_next_image()
    keys.after_click(event)
  }

  fn show_the_way(event: PointerEvent) {
    practice.take_hint()
    keys.after_click(event)
  }

  <footer>
    if round.mark is :final(_) {
      <label class="level">
        <span>"Pour it back"</span>
        <input
          type="range"
          min="0"
          max="100"
          disabled={game.phase != :revealed}
          value={@percent}
          on.input={game.set_fill(F64(value) / 100.0)}
        />
      </label>
      <p>"Point, or use the arrow keys, to trace any light."</p>
    } else if round.mark is :unplaced {
      <p>
        <strong>{words.instruction(round.puzzle.scene.target.thing)}</strong>
        " Click, tap or use the arrow keys."
      </p>
    } else {
      if round.puzzle.images.size > 1 {
        <button on.click={choose_other_image(event)}>"Other image"</button>
      }
      if practice.drill is some(drill) {
        <button aria-disabled={drill.is_hinted} on.click={show_the_way(event)}>
          "Show the way"
        </button>
      }
      <p>
        "Drag to adjust, then lock it in."
        if practice.drill is none { " Each millimeter off costs {points_per_mm} of 100 points." }
      </p>
    }
  </footer>
}
