// Draws the side diagram. Nothing of the target is drawn until the mark is final.
import vectors { vec2 }

import ../light/camera { Spot }
import ../light/optics { LightPath, light_at, trace }
import ../light/space { Vec, heading, up, vec }
import ../light/target { Target }
import ../light/vessel { Layer, Liquid, Vessel, floor_height }
import ../light/world { Scene }
import ../paint/colors { thing_hex }
import ../rules/puzzle { Puzzle }
import ../rules/round { Round }
import ../rules/shot { Aim }
import ./labels { Label, Labels }
import ./pen { Pen, ink }
import ./projection { Point, Projection, Vantage, diagram_height, diagram_width }
import ./rays { Bend, bends_in, corners_of, first_part, straight_back }

// The first three match the colors of the legend, in style.css.
const gold = 0xffcf5c
const blue = 0x7fe0ff
const green = 0x9df59a
const white = 0xffffff
const gray = 0x9db8c0

// These are stronger than the picture's colors, which would look gray on a dark ground.
table tint_of(liquid: Liquid) -> Int {
  :water   => 0x5cc4e8
  :mint    => 0x3fdc7a
  :curacao => 0x2f6bff
  :rose    => 0xff4f8b
  :honey   => 0xf59b14
}

data Sheet { projection: Projection, labels: Labels = Labels() }

// `progress` is how far the light has got on its way to the eye. `probe` is any other spot in the
// picture whose light the player has asked to see.
pub fn draw(round: Round, vantage: Vantage, progress: F64, probe: Spot?) {
  claim if round.mark is not :final(_) { trace never called and Sheet.draw_target never called }
  claim before Projection.of(_, _, also) { round.mark is :final(_) or also.is_empty() }
  claim before Sheet.draw_target(_, target) { identical(target, round.puzzle.scene.target) }

  // Each ray is the light of an image in the full vessel, or of the probe at the present level.
  claim before corners_of(path) {
    (probe is some(spot) and identical(path, light_at(round.puzzle.scene, spot, fill: round.fill)))
      or any image in round.puzzle.images { identical(path, light_at(round.puzzle.scene, image)) }
  }

  // The bold ray, the dashes and the bends all belong to the image that the mark was judged from.
  claim before Sheet.draw_bold_light(_, path, _) { is_judged_light(round, path) }
  claim before Sheet.draw_illusion(_, path, ghost, _) {
    is_judged_light(round, path)
      and round.mark is :final(aim)
      and identical(ghost, straight_back(round.puzzle.scene, aim.image))
  }

  scene = round.puzzle.scene
  images: List<Spot> = if round.mark is :final(_) { round.puzzle.images } else { [] }
  ghosts = images.map(image => straight_back(scene, image))
  var sheet = Sheet { projection: Projection.of(scene, vantage, also: ghosts) }
  Pen.clear()
  sheet.draw_table()
  sheet.draw_vessel(scene.vessel, round.fill)
  match round.mark {
    :unplaced => {}
    :placed(mark) => sheet.draw_aim(scene, mark)
    :final(aim) => {
      sheet.draw_answer(round.puzzle, aim, progress)
      if probe is some(spot) {
        sheet.draw_probe(corners_of(light_at(scene, spot, fill: round.fill)))
      }
    }
  }

  sheet.draw_eye(scene.camera.eye)

  // The labels go on last, so that no line crosses one out.
  sheet.labels.write()
}

spec fn is_judged_light(round: Round, path: LightPath) -> Bool {
  round.mark is :final(aim) and identical(path, light_at(round.puzzle.scene, aim.image))
}

fn Sheet.draw_table(edit self) {
  level = @at(vec(0, 0, 0)).y
  below = [
    vec2(0.0, level),
    vec2(diagram_width, level),
    vec2(diagram_width, diagram_height),
    vec2(0.0, diagram_height),
  ]
  Pen.fill(below, ink(gray, opacity: 0.13 * (1.0 - @projection.tilt)))

  start = vec2(56.0, diagram_height - 13.0)
  @label("5 cm", start + vec2(-42.0, 5.0), ink(gray))
  Pen.line([start, start + vec2(5.0 * @projection.scale, 0.0)], ink(gray), 2, dash: 0)
}

// The liquid that has drained leaves a tint, since the rays are those of the full vessel.
fn Sheet.draw_vessel(self, vessel: Vessel, fill: F64) {
  @draw_layers(vessel, vessel.layers, 0.2)
  @draw_layers(vessel, vessel.layers_at(fill), 0.16)
  Pen.line(@projection.outline(vessel, 0, vessel.height), ink(gray), 2, dash: 0)
  Pen.line(
    @projection.outline(vessel, vessel.height, vessel.height),
    ink(gray, opacity: 0.5),
    1,
    dash: 0,
  )
  if vessel.shape is :tank | :prism {
    for corner in vessel.ring(0) {
      @line([corner, corner + up * vessel.height], ink(gray, opacity: 0.35), 1)
    }
  }
}

fn Sheet.draw_layers(self, vessel: Vessel, layers: [Layer], opacity: F64) {
  var bottom = floor_height
  for layer in layers {
    Pen.fill(
      @projection.outline(vessel, bottom, layer.top),
      ink(tint_of(layer.liquid), opacity: opacity),
    )
    bottom = layer.top
  }
}

fn Sheet.draw_aim(self, scene: Scene, mark: Spot) {
  sight = scene.camera.line_of_sight(mark)
  @line([sight.origin, sight.at(120)], ink(white), 1.5)
}

fn Sheet.draw_answer(edit self, puzzle: Puzzle, aim: Aim, progress: F64) {
  scene = puzzle.scene
  @draw_target(scene.target)
  @draw_mark(scene.camera.eye, straight_back(scene, aim.mark))
  path = light_at(scene, aim.image)
  for image in puzzle.images {
    if image == aim.image {
      @draw_bold_light(path, progress)
    } else {
      @line(first_part(corners_of(light_at(scene, image)), progress), ink(gold, opacity: 0.4), 1.5)
    }
  }

  if progress < 1.0 { return }
  @draw_illusion(path, straight_back(scene, aim.image), scene.camera.eye)
}

fn Sheet.draw_bold_light(self, path: LightPath, progress: F64) {
  @line(first_part(corners_of(path), progress), ink(gold), 3)
}

// `ghost` is where the path's light seems to come from.
fn Sheet.draw_illusion(edit self, path: LightPath, ghost: Vec, eye: Vec) {
  @line([path.legs[0].end(), ghost], ink(blue), 2, dash: 4)
  Pen.ring(@at(ghost), 9, ink(blue), dash: 2.3)
  for bend in bends_in(path) { @draw_bend(bend) }
  @draw_way_to_eye(@at(path.legs[0].end()), @at(eye))
}

// In a close-up, an arrow shows where the light leaves for the eye.
fn Sheet.draw_way_to_eye(edit self, from: Point, eye: Point) {
  if is_on_sheet(eye) { return }
  step = (eye - from).normalize_or_zero()
  var tip = from
  while is_on_sheet(tip + step * 8.0) { tip += step }
  (tail, wing) = (tip - step * 14.0, step.perpendicular() * 7.0)
  Pen.fill([tip, tail + wing, tail - wing], ink(gold))
  is_at_top = tip.y < 40.0
  @label(
    "to your eye",
    tip + (if is_at_top { vec2(30.0, 9.0) } else { vec2(6.0, -14.0) }),
    ink(gold),
  )
}

fn is_on_sheet(point: Point) -> Bool {
  0.0 <= point.x <= diagram_width and 0.0 <= point.y <= diagram_height
}

fn Sheet.draw_target(self, target: Target) {
  (center, radius) = (target.center, target.thing.radius)
  color = ink(thing_hex(target.thing))
  if target.stem_end() is some(end) {
    @line([center, end], ink(gray, opacity: 0.45), 2.0 * target.stem_radius() * @projection.scale)
  }

  if target.thing == :coin {
    rim = List.filled_by(25, i => @at(center + heading(F64(i) * 15.0) * radius))
    Pen.fill(rim, color)
    Pen.line(rim, color, 4, dash: 0)
  } else {
    Pen.dot(@at(center), radius * @projection.scale, color)
  }
}

fn Sheet.draw_mark(self, eye: Vec, place: Vec) {
  @line([eye, place], ink(white, opacity: 0.6), 1)
  for arm in [vec2(6.0, 0.0), vec2(0.0, 6.0)] {
    Pen.line([@at(place) - arm, @at(place) + arm], ink(white), 2.5, dash: 0)
  }
}

// A wall that faces out of the diagram has no outline there, so a patch of it is drawn at the bend.
fn Sheet.draw_bend(edit self, bend: Bend) {
  across = bend.normal.unit_perpendicular() else panic("a normal has a length of one")
  along = bend.normal.cross(across)
  patch = List.filled_by(25, i => {
    turn = heading(F64(i) * 15.0)
    bend.place + across * turn.x + along * turn.z
  })

  @line(patch, ink(white, opacity: 0.55), 1.2)
  Pen.dot(@at(bend.place), 4, ink(gold))
  @label("{bend.degrees.to_fixed(0)}°", @at(bend.place) + vec2(12.0, -14.0), ink(gold))
}

fn Sheet.draw_probe(self, corners: [Vec]) {
  @line(corners, ink(green), 2)
  Pen.dot(@at(corners[0]), 4, ink(green))
}

fn Sheet.draw_eye(edit self, eye: Vec) {
  center = @at(eye)
  if not is_on_sheet(center) { return }
  gaze = (@at(vec(0, 4, 0)) - center).normalize_or_zero()
  Pen.dot(center, 11, ink(white))
  Pen.dot(center + gaze * 5.0, 5.8, ink(0x2f8f9d))
  Pen.dot(center + gaze * 6.5, 3, ink(0x04141a))
  @label("you", center + vec2(-12.0, 28.0), ink(gray))
}

fn Sheet.label(edit self, text: Str, near: Point, color: Str) {
  @labels.add(Label { text, at: near, color })
}

fn Sheet.at(self, place: Vec) -> Point { @projection.point(place) }

fn Sheet.line(self, places: [Vec], color: Str, width: F64, dash: F64 = 0.0) {
  Pen.line(places.map(place => @at(place)), color, width, dash: dash)
}
