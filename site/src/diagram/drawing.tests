import test_tabs { css, wait }

import ../known { puzzle_for, wide_of_cherry }
import ../light/target { Thing }
import ../light/vessel { Shape }
import ../playing { drain, mark, open_round }
import ../rules/choice { Choice, Drink, is_offered }
import ../rules/deal { deal_practice }
import ../rules/refill { refilled }
import ../rules/shot { Shot }
import ../ui/words { explanation }

const close_from_above = Vantage { tilt: 1, zoom: 1 }
const views_at_rest = [Vantage {}, Vantage { tilt: 1 }, Vantage { zoom: 1 }, close_from_above]

data Writing { text: Text, at: Point }

// Draws the diagram at rest, and returns what was written on it.
fn writing_on(round: Round, vantage: Vantage) -> List<Writing> {
  earlier = Pen.write.calls.size
  draw(round, vantage, 1, none)
  Pen.write.calls[earlier..].map(call => Writing { text: call.args.text, at: call.args.at })
}

fn locked_in(puzzle: Puzzle, mark: Spot) -> Round {
  var round = Round(puzzle)
  round.place(mark)
  _ = round.commit()
  round
}

test "the diagram labels its scale and the eye, and no bend until the mark is final" {
  puzzle = puzzle_for(2, seed: 77)
  expect writing_on(Round(puzzle), Vantage {}).map(label => label.text) == ["5 cm", "you"]
  expect writing_on(locked_in(puzzle, wide_of_cherry), Vantage {}).size == 4
}

fn angles_on(round: Round, vantage: Vantage) -> List<Writing> {
  writing_on(round, vantage).filter(label => label.text.ends_with("°"))
}

test "a cherry's light is bent by 14° on its way into a tumbler, and again on its way out" {
  round = locked_in(puzzle_for(2, seed: 77), wide_of_cherry)
  expect angles_on(round, close_from_above).map(label => label.text) == ["14°", "14°"]
}

test "in any dealt round, each angle is the one that the words give, and stands by its own bend" {
  set_time_limit(2m)
  puzzle = puzzle_for(each(0..64), seed: 77)
  ghosts = puzzle.images.map(image => straight_back(puzzle.scene, image))
  for image in puzzle.images {
    aim = Aim { image, mark: image }
    story = explanation(puzzle, aim, Shot.of(puzzle, aim))
    told = story.words().list().filter(word => word.ends_with("°"))
    bends = bends_in(light_at(puzzle.scene, image))
    for vantage in views_at_rest {
      angles = angles_on(locked_in(puzzle, image), vantage)
      expect not angles.is_empty() and angles.map(label => label.text).join(" ") == told.join(" ")
      projection = Projection.of(puzzle.scene, vantage, also: ghosts)
      for i, label in angles {
        expect (label.at - projection.point(bends[i].place)).length() < 45.0
      }
    }
  }
}

// The corners of a label's ink. At 14 pixels, a wide font's letters are up to 9 pixels across, and
// reach 11 above the line and 3 below it. Their dark edge adds 2 all round.
fn Writing.corners(self) -> (Point, Point) {
  (@at + vec2(-2.0, -13.0), @at + vec2(F64(@text.char_count()) * 9.0 + 2.0, 5.0))
}

// The labels that are cut off, or that overlap another.
fn illegible(labels: [Writing]) -> List<Text> {
  var texts = List<Text>()
  for label in labels {
    (low, high) = label.corners()
    touching = labels.count(other => {
      (other_low, other_high) = other.corners()
      low.x < other_high.x
        and other_low.x < high.x
        and low.y < other_high.y
        and other_low.y < high.y
    })

    is_cut_off = low.x < 0.0 or low.y < 0.0 or high.x > 520.0 or high.y > 290.0
    if touching > 1 or is_cut_off { texts.push(label.text) }
  }

  texts
}

// Where that cherry's two angles and the way to the eye are written, from above in close-up.
const cherry_labels = [vec2(278.0, 158.0), vec2(60.0, 192.0), vec2(14.0, 172.0)]

test "the way to the eye doesn't hide the angle of a bend that is beside it" {
  labels = writing_on(locked_in(puzzle_for(2, seed: 77), wide_of_cherry), close_from_above)
  expect labels.map(label => label.text) == ["5 cm", "14°", "14°", "to your eye"]
  expect illegible(labels) == []
  for i, place in cherry_labels { expect (labels[i + 1].at - place).length() < 1.0 }
}

test "the canvas has both angles and the way to the eye where they were laid out" with test_tabs {
  set_time_limit(2m)
  tab = open_round(2, seed: 77)
  mark(tab, wide_of_cherry)
  drain(tab)
  wait(2s)
  scale = tab.bounding_box(css("#diagram")).width / diagram_width
  for place in cherry_labels {
    // This cuts through the first two letters, where nothing else is gold.
    cut = List.filled_by(16, i => (place + vec2(F64(i), -4.0)) * scale)
    colors = cut.map(point => tab.color_at(css("#diagram"), point.x, point.y))
    expect colors.any(color => color.g > color.b + 40)
  }
}

test "in any dealt round and any view at rest, every label can be read in full" {
  set_time_limit(2m)
  puzzle = puzzle_for(each(0..64), seed: 77)
  for round in [Round(puzzle)] + puzzle.images.map(image => locked_in(puzzle, image)) {
    for vantage in views_at_rest {
      labels = writing_on(round, vantage)
      expect labels.any(label => label.text == "5 cm") and illegible(labels) == []
    }
  }
}

// Flights have no tumblers or tanks of two layers, which can bend light more often.
test "in a drill of any choice, the diagram gives each bend, and every label can be read in full" {
  set_time_limit(2m)
  (shape, thing) = (Shape.all[each(0..4)], Thing.all[each(0..4)])
  if not is_offered(shape, thing) { return }
  check_bends_and_labels(deal_practice(Choice { shape, thing, drink: Drink.all[each(0..9)] }, 5, 0))
}

test "in any refill that's fit, the diagram gives each bend, and every label can be read in full" {
  set_time_limit(2m)
  (shape, thing) = (Shape.all[each(0..4)], Thing.all[each(0..4)])
  if not is_offered(shape, thing) { return }
  scene = deal_practice(Choice { shape, thing, drink: :honey }, 5, 1).scene
  for drink in Drink.all {
    if Puzzle.of(refilled(scene, drink)) is some(puzzle) { check_bends_and_labels(puzzle) }
  }
}

fn check_bends_and_labels(puzzle: Puzzle) {
  for image in puzzle.images {
    bends = bends_in(light_at(puzzle.scene, image))
    round = locked_in(puzzle, image)
    for vantage in views_at_rest {
      expect not bends.is_empty() and angles_on(round, vantage).size == bends.size
      expect illegible(writing_on(round, vantage)) == []
    }
  }
}
