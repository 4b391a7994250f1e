test "each vessel offers its own things" {
  expect Shape.all.map(shape => Thing.all.filter(thing => is_offered(shape, thing))) == [
    [:straw, :cherry],
    [:straw, :cherry, :coin, :marble],
    [:straw, :coin, :marble],
    [:straw, :coin, :marble],
  ]
}
