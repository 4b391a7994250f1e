const coin_in_honey = Choice { shape: :tank, thing: :coin, drink: :honey }

test "a drill is six different scenes, each of which takes one final mark" {
  var drill = Drill(coin_in_honey, 5)
  var truths = Set<Text>()
  for number in 1..=6 {
    if number > 1 { drill = drill.next() }
    expect not drill.commit() and drill.outcome() is none
    expect drill.number() == number and not drill.is_over()

    truth = drill.round.puzzle.truth()
    truths.add("{truth.x} {truth.y}")
    drill.make(:place(truth))
    expect drill.commit()
    drill.make(:place(truth.moved(50, 0)))
    expect not drill.commit()
    expect drill.outcome() == Shot { shape: :tank, miss_mm: 0, correction: 100 }
    expect drill.number() == number and drill.shots.size == number
  }

  expect drill.is_over() and truths.size == 6
}
