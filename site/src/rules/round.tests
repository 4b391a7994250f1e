import ../known {
  among_the_three, corrected, largest_image, middling_image, puzzle_for, smallest_image,
}
import ../light/camera { middle }
import ../light/samples { coin_in_tank }

fn new_round() -> Round {
  Round(Puzzle.of(coin_in_tank()) else panic("the coin is in view"))
}

test "a mark can be moved until it's final, and is judged once" {
  var round = new_round()
  expect round.commit() is none
  round.place(middle.moved(90, 0))
  round.place(middle)
  expect round.commit() == Shot { shape: :tank, miss_mm: 21, correction: 0 }
  round.place(round.puzzle.truth())
  expect round.commit() is none and round.mark == :final(Aim { image: middle, mark: middle })
}

test "the vessel drains only after the mark is final, and no further than empty" {
  var round = new_round()
  round.place(middle)
  round.set_fill(0.5)
  expect round.fill == 1.0
  _ = round.commit()
  round.set_fill(-0.2)
  expect round.fill == 0.0
}

// The coin's smaller image. The larger is in the middle, and the truth is between them.
const front = Spot { x: 400, y: 447 }

test "a press chooses an image from 20 pixels away, and no further" {
  (press, image) = each((front.moved(12, 16), front), (front.moved(12, 16.1), middle))
  var round = new_round()
  round.choose_at(press)
  round.place(middle)
  expect round.aim() == Aim { image, mark: middle }
}

test "a chosen image outlasts a press on nothing, gives way to another, and is final with the mark" {
  var round = new_round()
  round.choose_at(front)
  round.choose_at(Spot { x: 10, y: 10 })
  round.place(middle)
  expect round.aim()?.image == front
  round.choose_at(middle)
  round.place(front)
  expect round.commit()?.correction == 200
  round.choose_at(front)
  expect round.aim() == Aim { image: middle, mark: front }
}

test "in any dealt round, a mark is judged by how far it went from the image that was pressed" {
  set_time_limit(2m)
  puzzle = puzzle_for(each(0..32), seed: 77)
  truth = puzzle.truth()
  for image in puzzle.images {
    for percent in [0, 50, 100, 150, 200] {
      var round = Round(puzzle)
      round.choose_at(image)
      round.place(corrected(image, truth, percent))
      expect round.commit()?.correction == percent
    }
  }
}

test "the next image is the next smaller, from the nearest or the chosen one, and wraps round" {
  var round = Round(puzzle_for(1, seed: 77))
  round.choose_next()
  round.place(among_the_three)
  for (image, correction) in [
    (middling_image, 65),
    (smallest_image, 88),
    (largest_image, 149),
  ].repeat(2) {
    expect round.aim()?.image == image
    var locked = copy round
    expect locked.commit() == Shot { shape: :tank, miss_mm: 10, correction }
    locked.choose_next()
    expect locked.aim() == round.aim()
    round.choose_next()
  }
}
