import ../known { above_fourth_coin, coin_in_honey, top_image_in_water }
import ./shot { Correction }

test "a drill is six different scenes, each of which takes one final mark" {
  var drill = Drill(coin_in_honey, 5)
  var truths = Set<Text>()
  for number in 1..=6 {
    if number > 1 { drill = drill.next() }
    expect not drill.commit() and drill.outcome() is none
    expect drill.number() == number and not drill.is_over()

    truth = drill.round.puzzle.truth()
    truths.add("{truth.x} {truth.y}")
    drill.make(:place(truth))
    expect drill.commit()
    drill.make(:place(truth.moved(50, 0)))
    expect not drill.commit()
    expect drill.outcome() == Shot { shape: :tank, miss_mm: 0, correction: 100 }
    expect drill.number() == number and drill.attempts.size == number
  }

  expect drill.is_over() and truths.size == 6
}

test "a hint can only be taken while the mark is placed, and counts for that scene alone" {
  var drill = Drill(coin_in_honey, 5)
  for is_hinted in [false, true, false] {
    drill.take_hint()
    drill.make(:place(Spot { x: 10, y: 10 }))
    if is_hinted { drill.take_hint() }
    expect (drill.way() is not none) == is_hinted
    expect drill.commit() and drill.way() is none
    drill.take_hint()
    expect drill.is_hinted == is_hinted
    drill = drill.next()
  }

  expect drill.attempts.map(attempt => attempt.is_hinted) == [false, true, false]
}

test "the way runs from each image, through the truth, and well on to the picture's edge" {
  var drill = Drill(coin_in_honey, each(0..24))
  truth = drill.round.puzzle.truth()
  drill.make(:place(truth))
  drill.take_hint()
  for image in copy drill.round.puzzle.images {
    drill.make(:choose_at(image))
    way = drill.way() else panic("the hint was taken")
    expect way.from == image and way.to.distance_to(truth) >= 40.0
    expect (image.distance_to(truth) + truth.distance_to(way.to)).is_near(
      image.distance_to(way.to),
      1e-9,
    )
    expect way.to.is_in_picture(margin: -1e-9) and not way.to.is_in_picture(margin: 1e-9)
  }
}

// This scene is fit to play in every drink.
fn fourth_scene() -> Drill {
  var drill = Drill(coin_in_honey, 1)
  for _ in 0..3 {
    drill.make(:place(Spot { x: 10, y: 10 }))
    _ = drill.commit()
    drill = drill.next()
  }

  drill
}

test "a mark is judged in the last refill, which is final with it and lasts for that scene alone" {
  (refills, drink, correction) =
    each((List<Drink>(), Drink.honey, 86), ([:water], :water, 83), ([:water, :honey], :honey, 86))
  var drill = fourth_scene()
  drill.make(:place(above_fourth_coin))
  for refill in refills { drill.refill(refill) }
  expect drill.round.mark == :placed(above_fourth_coin) and drill.commit()
  expect drill.attempts[3]
    == Attempt { shot: Shot { shape: :tank, miss_mm: 4, correction }, drink, is_hinted: false }

  locked = copy drill
  drill.refill(:rose)
  expect drill == locked
  expect drill.next().drink == :honey
  expect drill.next().round.puzzle == deal_practice(coin_in_honey, 1, 4)
}

test "a refill drops the chosen image, even one that the new liquid has too few images for" {
  var drill = fourth_scene()
  drill.refill(:water_on_honey)
  drill.make(:choose_at(drill.round.puzzle.images[3]))
  drill.make(:place(above_fourth_coin))
  drill.refill(:water_on_honey)
  expect drill.round.chosen_image == 3
  drill.refill(:water)
  expect drill.round.aim()?.image == top_image_in_water
}

test "a refill that would make the scene unfit changes nothing" {
  var drill = Drill(coin_in_honey, 1)
  drill.make(:choose_at(drill.round.puzzle.images[1]))
  before = copy drill
  drill.refill(each(Drink.water, Drink.water_on_honey))
  expect drill == before
}

fn attempts_at(corrections: [Correction], is_hinted: Bool) -> List<Attempt> {
  corrections.map(correction => Attempt {
    shot: Shot { shape: :tank, miss_mm: 0, correction },
    drink: :honey,
    is_hinted,
  })
}

expect unaided_average(attempts_at([40, 100], true) + attempts_at([60, 80, 95, 103], false)) == 85
expect unaided_average(attempts_at([0], false) + attempts_at([200], true)) == 0
expect unaided_average(attempts_at([40, 100], true)) is none
