// Judges one final mark.
import json { Json }

import ../light/camera { Spot }
import ../light/vessel { Shape }
import ./puzzle { Puzzle }

// How far a mark went from the image toward the truth, as a percentage. It stops at 0 and 200, so
// that one wild mark can't swamp an average in either direction.
pub type Correction = Int where 0 <= it <= 200

pub type Points = Int where 0 <= it <= 100

// A mark, and the image that it's judged from.
pub data Aim { image: Spot, mark: Spot }

pub fn Aim.from_nearest(puzzle: Puzzle, mark: Spot) -> Aim {
  Aim { image: puzzle.image_nearest(mark), mark }
}

pub data Shot { shape: Shape, miss_mm: u16, correction: Correction }
pub Shot is Json

pub fn Shot.of(puzzle: Puzzle, aim: Aim) -> Shot {
  claim result.shape == puzzle.scene.vessel.shape
  claim result.correction == correction_of(aim.image, puzzle.truth(), aim.mark)

  Shot {
    shape: puzzle.scene.vessel.shape,
    miss_mm: u16(puzzle.mm_from_truth(aim.mark).round().to_int_clamped(0, 65_535)),
    correction: correction_of(aim.image, puzzle.truth(), aim.mark),
  }
}

pub fn correction_of(image: Spot, truth: Spot, mark: Spot) -> Correction {
  (right, down) = (truth.x - image.x, truth.y - image.y)
  share = ((mark.x - image.x) * right + (mark.y - image.y) * down) / (right * right + down * down)
  (share * 100.0).round().to_int_clamped(0, 200)
}

pub const points_per_mm = 5

pub fn Shot.points(self) -> Points {
  claim result == if @miss_mm < 20 { 100 - 5 * Int(@miss_mm) } else { 0 }

  max(0, 100 - points_per_mm * Int(@miss_mm))
}

pub proof fn a_smaller_miss_never_scores_less(near: Shot, far: Shot) {
  claim if near.miss_mm <= far.miss_mm { near.points() >= far.points() }
}

pub proof fn the_image_never_changes_the_points(puzzle: Puzzle, aim: Aim, other: Spot) {
  claim Shot.of(puzzle, Aim { ..aim, image: other }).points() == Shot.of(puzzle, aim).points()
}

pub table Lean | label: Str {
  too_little   | "too little"
  about_right  | "about right"
  too_much     | "too much"
}

pub table lean_of(correction: Int) -> Lean {
  ..=84    => :too_little
  85..=115 => :about_right
  else     => :too_much
}
