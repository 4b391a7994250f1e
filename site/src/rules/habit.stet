import ../light/vessel { Shape }
import ./shot { Correction, Shot }

// Only the latest marks count, so that a player who learns sees the change.
pub const remembered_marks = 8

// How a player tends to correct for one shape of vessel. The corrections are oldest first.
pub data Habit { corrections: List<Correction>, average: Int }

// Returns none if the player hasn't met the shape yet.
pub fn habit_with(shape: Shape, shots: [Shot]) -> Habit? {
  all = shots.filter(shot => shot.shape == shape).map(shot => shot.correction)
  if all.is_empty() { return none }
  latest = all[max(0, all.size - remembered_marks)..]
  Habit { corrections: latest, average: (latest.sum() + latest.size / 2) / latest.size }
}
