fn places_of(wanted: [Point]) -> List<Point> {
  var labels = Labels()
  for at in wanted { labels.add(Label { text: "14°", at, color: "gold" }) }
  labels.placed.map(label => label.at)
}

test "a label stays where it's wanted if it can, and otherwise takes the shortest way out" {
  first = vec2(100.0, 100.0)
  expect places_of([first, vec2(200.0, 100.0)]) == [first, vec2(200.0, 100.0)]
  expect places_of([first, vec2(102.0, 105.0)]) == [first, vec2(102.0, 120.0)]
  expect places_of([first, vec2(75.0, 100.0)]) == [first, vec2(68.0, 100.0)]
}

test "a label that is wanted outside the diagram is brought in" {
  expect places_of([vec2(-50.0, -50.0), vec2(600.0, 400.0)])
    == [vec2(5.0, 17.0), vec2(488.0, 282.0)]
}

test "there's room for 30 labels that all want the same place, even in a corner" {
  at = vec2(each(0.0, 260.0, 520.0), each(0.0, 145.0, 290.0))
  expect places_of(List.filled(30, at)).size == 30
}
