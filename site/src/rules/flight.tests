fn missing_by(count: Size, miss_mm: u16) -> List<Shot> {
  List.filled(count, Shot { shape: :tank, miss_mm, correction: 100 })
}

test "a flight counts its own shots, and remembers the best before it" {
  shots = missing_by(8, 2) + missing_by(8, 10) + missing_by(3, 1)
  first = Flight.around(7, shots)
  expect (first.number, first.total(), first.is_over()) == (1, 720, true)
    and first.earlier_best is none
  third = Flight.around(19, shots)
  expect (third.number, third.total(), third.is_over()) == (3, 285, false)
    and third.earlier_best == 720
}

test "the best flight needn't be the first or the latest, and isn't the one that's being played" {
  shots = missing_by(8, 10) + missing_by(8, 2) + missing_by(8, 5) + missing_by(8, 0)
  expect Flight.around(31, shots).earlier_best == 720
}

expect Flight.around(8, missing_by(8, 0)) == Flight { number: 2, shots: [], earlier_best: 800 }
expect Flight.around(0, []) == Flight { number: 1, shots: [], earlier_best: none }
