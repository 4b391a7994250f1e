import ../light/camera { middle }
import ../light/samples { coin_in_tank }

fn new_round() -> Round {
  Round(Puzzle.of(coin_in_tank()) else panic("the coin is in view"))
}

test "a mark can be moved until it's final, and is judged once" {
  var round = new_round()
  expect round.commit() is none
  round.place(middle.moved(90, 0))
  round.place(middle)
  expect round.commit() == Shot { shape: :tank, miss_mm: 21, correction: 0 }
  round.place(round.puzzle.truth())
  expect round.commit() is none and round.mark == :final(middle)
}

test "the vessel drains only after the mark is final, and no further than empty" {
  var round = new_round()
  round.place(middle)
  round.set_fill(0.5)
  expect round.fill == 1.0
  _ = round.commit()
  round.set_fill(-0.2)
  expect round.fill == 0.0
}
