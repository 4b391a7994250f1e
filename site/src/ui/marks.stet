// What is drawn over the picture, in its own coordinates.
import ../light/camera { Spot }
import ../rules/drill { Way }
import ../rules/shot { Aim }

const label_gap = 44.0

pub view Crosshair(spot: Spot) {
  <g class="crosshair" transform="translate({spot.x.round()} {spot.y.round()})">
    <circle r="10"/>
    <path d="M-20 0h14M20 0h-14M0 -20v14M0 20v-14"/>
  </g>
}

pub view Probe(spot: Spot) {
  <g class="probe" transform="translate({spot.x.round()} {spot.y.round()})"><circle r="6"/></g>
}

// It's told nothing of where the target is, so it can't give that away.
pub view AimingFrom(aim: Aim) {
  (image, mark) = (aim.image, aim.mark)
  label_y = if mark.y < image.y { label_gap } else { -label_gap }

  <g class="tether"><line x1={image.x} y1={image.y} x2={mark.x} y2={mark.y}/></g>
  <Ring kind="aiming-from" label="Aiming from" spot={image} label_y={label_y}/>
}

pub view Hint(way: Way) {
  <g class="way"><line x1={way.from.x} y1={way.from.y} x2={way.to.x} y2={way.to.y}/></g>
}

pub view Answer(aim: Aim, truth: Spot, shows_truth: Bool) {
  (image, mark) = (aim.image, aim.mark)

  // The two labels go on opposite sides, above and below.
  side = if image.y <= truth.y { -1.0 } else { 1.0 }

  <Ring kind="seemed" label="Seemed here" spot={image} label_y={label_offset(image, side, mark)}/>
  if shows_truth {
    <Ring kind="truth" label="Really here" spot={truth} label_y={label_offset(truth, -side, mark)}/>
  }
}

view Ring(kind: Literal, label: Str, spot: Spot, label_y: F64) {
  <g class="ring {kind}" transform="translate({spot.x.round()} {spot.y.round()})">
    <circle class="edge" r="17"/>
    <circle r="17"/>
    <line y1={label_y.sign() * 18.0} y2={label_y - label_y.sign() * 14.0}/>
    <text y={label_y}>{label}</text>
  </g>
}

// A label moves further from its ring if the player's mark is in the way.
fn label_offset(ring: Spot, side: F64, mark: Spot) -> F64 {
  mark_out = (mark.y - ring.y) * side
  is_in_the_way = (mark.x - ring.x).abs() < 110.0 and 0.0 < mark_out < label_gap * 2.0
  side * (if is_in_the_way { mark_out + label_gap } else { label_gap })
}
