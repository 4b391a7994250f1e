// The picture with the marks over it, and what a mouse or a finger does there.
import ../light/camera { Spot, picture_height, picture_width }
import ../rules/drill { Drill }
import ../rules/round { Round }
import ./game
import ./keys
import ./marks { AimingFrom, Answer, Crosshair, Hint, Probe }
import ./picture { Picture }

pub view Board(round: Round, drill: Drill?) {
  // The pointer that is dragging the mark.
  var holder: Int? = none

  // A browser also sends it a touch that only comes near, such as a swipe along its edge.
  fn grab(event: PointerEvent) {
    if event.button != 0 or not spot_under(event).is_in_picture() { return }
    @holder = event.id
    game.choose_image_at(spot_under(event))
    follow(event)
  }

  fn follow(event: PointerEvent) {
    if @holder == event.id { game.place_mark(spot_under(event)) }
    game.set_probe(spot_under(event))
  }

  fn let_go(event: PointerEvent) {
    if @holder == event.id { @holder = none }
  }

  <div
    id="board"
    class.aiming={game.phase == :aiming}
    tabindex="0"
    autofocus={keys.is_pictures_turn}
    role="application"
    aria-label={keys.description(round, drill is not none)}
    on.keydown={keys.press_in_picture(event)}
  >
    <Picture scene={round.puzzle.scene} fill={round.fill}/>
    <svg
      id="marks"
      viewBox="0 0 {picture_width} {picture_height}"
      on.pointerdown={grab(event)}
      on.pointermove={follow(event)}
      on.pointerup={let_go(event)}
      on.pointercancel={let_go(event)}
      on.pointerleave={if not event.touch { game.set_probe(none) }}
    >
      if drill?.way() is some(way) { <Hint way={way}/> }
      if round.aim() is some(aim) {
        if round.mark is :final(_) {
          <Answer aim={aim} truth={round.puzzle.truth()} shows_truth={game.phase != :draining}/>
        } else if round.puzzle.images.size > 1 {
          <AimingFrom aim={aim}/>
        }
        <Crosshair spot={aim.mark}/>
      }
      if game.probe is some(spot) { <Probe spot={spot}/> }
    </svg>
  </div>
}

fn spot_under(event: PointerEvent) -> Spot {
  scale = F64(picture_width) / event.width
  Spot { x: event.x * scale, y: event.y * scale }
}
