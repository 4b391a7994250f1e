// The diagram's text, which is moved as little as it takes to be read in full.
import vectors { vec2 }

import ./pen { Pen }
import ./projection { Point, diagram_height, diagram_width }

// The pen squeezes text into this much room, so the layout holds in any font.
const letter_width = 9.0

// These take in the text's dark edge.
const above_line = 14.0
const below_line = 5.0
const beside_text = 2.0

// Labels keep this far from each other, and clear of the diagram's round corners.
const gap = 1.0
const margin = 3.0

// `at` is the left end of the line that the text stands on.
pub data Label { text: Text, at: Point, color: Text }

fn Label.width(self) -> F64 { F64(@text.char_count()) * letter_width }

fn Label.left(self) -> F64 { @at.x - beside_text }
fn Label.right(self) -> F64 { @at.x + @width() + beside_text }
fn Label.top(self) -> F64 { @at.y - above_line }
fn Label.bottom(self) -> F64 { @at.y + below_line }

fn is_inside(label: Label) -> Bool {
  0.0 <= label.left()
    and label.right() <= diagram_width
    and 0.0 <= label.top()
    and label.bottom() <= diagram_height
}

fn are_apart(a: Label, b: Label) -> Bool {
  a.right() <= b.left() or b.right() <= a.left() or a.bottom() <= b.top() or b.bottom() <= a.top()
}

pub type Labels { placed: List<Label> }
  // Every label is wholly inside the diagram, and no two overlap.
  claim every label in @placed { is_inside(label) }
  claim every later in 0..@placed.size {
    every earlier in 0..later { are_apart(@placed[earlier], @placed[later]) }
  }

pub fn Labels.new() -> Labels { Labels { placed: [] } }

// Puts a label at the nearest free place to where it's wanted. The earlier ones stay as they are.
pub fn Labels.add(edit self, wanted: Label) {
  claim @placed.size == old @placed.size + 1 and @placed[old @placed.size].text == wanted.text
  claim every i, label in old @placed { identical(@placed[i], label) }

  for at in places_for(wanted, @placed) {
    label = Label { ..wanted, at }
    if is_inside(label) and @placed.all(other => are_apart(other, label)) {
      @placed.push(label)
      return
    }
  }

  panic("the diagram has room for far more labels than a ray has bends")
}

// A label that has to move ends up against an edge or another label. The nearest places are first.
fn places_for(wanted: Label, others: [Label]) -> List<Point> {
  (leftward, rightward) = (wanted.width() + beside_text, beside_text)
  var xs: List<F64> = [wanted.at.x.clamp(margin + rightward, diagram_width - margin - leftward)]
  var ys: List<F64> = [wanted.at.y.clamp(margin + above_line, diagram_height - margin - below_line)]
  for other in others {
    xs.extend([other.left() - gap - leftward, other.right() + gap + rightward])
    ys.extend([other.top() - gap - below_line, other.bottom() + gap + above_line])
  }

  xs.flat_map(x => ys.map(y => vec2(x, y))).sorted_by(place => (place - wanted.at).length())
}

pub fn Labels.write(self) {
  for label in @placed {
    Pen.write(label.text, label.at, label.color, max_width: label.width())
  }
}
