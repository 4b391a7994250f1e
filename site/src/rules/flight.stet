// Adds up the points in each flight of rounds.
import ./deal { flight_size }
import ./shot { Shot }

// `number` counts from one, and `earlier_best` is the best total of the flights before this one.
pub data Flight { number: Int, shots: List<Shot>, earlier_best: Int? }

pub const perfect_total = 100 * flight_size

// The flight that a round belongs to, with the shots that have been made in it so far.
pub fn Flight.around(round_number: Size, shots: [Shot]) -> Flight {
  spec first = round_number - round_number % 8
  claim result.shots.size == (shots.size - first).clamp(0, 8)
  claim every i, shot in result.shots { shot == shots[first + i] }

  index = round_number / flight_size
  totals = List.filled_by(index, earlier => total_of(shots_in(earlier, shots)))
  Flight { number: index + 1, shots: shots_in(index, shots), earlier_best: totals.max() }
}

pub fn Flight.total(self) -> Int {
  claim result == @shots.sum(shot => shot.points())

  total_of(@shots)
}

pub fn Flight.is_over(self) -> Bool { @shots.size == flight_size }

fn shots_in(index: Int, shots: [Shot]) -> [Shot] {
  shots[min(shots.size, index * flight_size)..min(shots.size, (index + 1) * flight_size)]
}

fn total_of(shots: [Shot]) -> Int { shots.sum(shot => shot.points()) }
