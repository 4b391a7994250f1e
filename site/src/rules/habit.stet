import ../light/vessel { Shape }
import ./shot { Correction, Shot, lean_of }

// Only the latest marks count, so that a player who learns sees the change.
pub const remembered_marks = 8

// How a player tends to correct for one shape of vessel. The corrections are oldest first.
pub data Habit { corrections: List<Correction>, average: Int }

// Returns none if the player hasn't met the shape yet.
pub fn habit_with(shape: Shape, shots: [Shot]) -> Habit? {
  spec own = shots.filter(shot => shot.shape == shape)
  spec count = min(own.size, 8)
  claim (result is none) == every shot in shots { shot.shape != shape }
  claim if result is some(habit) {
    habit.corrections.size == count
      and every i in 0..count { habit.corrections[i] == own[own.size - count + i].correction }
  }

  // The average is right to the nearest percent.
  claim if result is some(habit) {
    2 * (habit.average * count - habit.corrections.sum()).abs() <= count
  }

  // A player is never told of a lean that none of those marks has.
  claim if result is some(habit) {
    (any correction in habit.corrections { correction <= habit.average })
      and any correction in habit.corrections { correction >= habit.average }
  }

  all = shots.filter(shot => shot.shape == shape).map(shot => shot.correction)
  if all.is_empty() { return none }
  latest = all[max(0, all.size - remembered_marks)..]
  Habit { corrections: latest, average: average_of(latest) }
}

// It's rounded to the nearest percent, and a half goes up.
pub fn average_of(corrections: [Correction]) -> Int {
  require not corrections.is_empty()

  (corrections.sum() + corrections.size / 2) / corrections.size
}

// The shape whose gauge is furthest from 100%, unless none is too little or too much.
pub fn weakest_shape(shots: [Shot]) -> Shape? {
  claim (result is none) == every shape: Shape { gap_of(shape, shots) <= 15 }
  claim if result is some(weakest) {
    every shape: Shape {
      gap_of(shape, shots) < gap_of(weakest, shots)
        or (gap_of(shape, shots) == gap_of(weakest, shots) and Int(weakest) <= Int(shape))
    }
  }

  var weakest: Shape? = none, widest = 0
  for shape in Shape.all {
    habit = habit_with(shape, shots) else continue
    gap = (habit.average - 100).abs()
    if lean_of(habit.average) != :about_right and gap > widest { (weakest, widest) = (shape, gap) }
  }

  weakest
}

spec fn gap_of(shape: Shape, shots: [Shot]) -> Int {
  if habit_with(shape, shots) is some(habit) { (habit.average - 100).abs() } else { 0 }
}
