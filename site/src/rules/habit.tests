fn shots_at(shape: Shape, corrections: [Correction]) -> List<Shot> {
  corrections.map(correction => Shot { shape, miss_mm: 0, correction })
}

test "each shape has its own average, to the nearest percent" {
  shots = shots_at(:tank, [40, 61, 60]) + shots_at(:bowl, [150])
  expect habit_with(:tank, shots) == Habit { corrections: [40, 61, 60], average: 54 }
  expect habit_with(:bowl, shots)?.average == 150
  expect habit_with(:prism, shots) is none
}

test "a mark is forgotten after eight more on the same shape" {
  shots = shots_at(:tank, [0, 20, 100, 100, 100, 100, 100, 100, 100]) + shots_at(:bowl, [1, 2, 3])
  expect habit_with(:tank, shots)?.average == 90
}

expect weakest_shape([]) is none
expect weakest_shape(shots_at(:tank, [85]) + shots_at(:prism, [115])) is none
expect weakest_shape(shots_at(:tank, [85]) + shots_at(:prism, [116])) == :prism
expect weakest_shape(shots_at(:prism, [130]) + shots_at(:tank, [70])) == :tank
