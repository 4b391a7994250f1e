import ./space { Ray, up, vec }

const rightward = Ray { origin: vec(-10, 3, 0), direction: vec(1, 0, 0) }

test "a ray crosses a ball along a chord" {
  expect ball(vec(0, 0, 0), 5).span(rightward, 99) == Span { enter: 6, leave: 14 }
  expect ball(vec(0, 0, 0), 5).normal_at(vec(-4, 3, 0)) == vec(-0.8, 0.6, 0)
}

test "a solid is missed if it's beside the ray, behind it or past the limit" {
  expect ball(vec(0, 0, 0), 2).span(rightward, 99) is none
  expect ball(vec(-20, 3, 0), 5).span(rightward, 99) is none
  expect ball(vec(0, 0, 0), 5).span(rightward, 5) is none
}

test "a rod has a round side and flat ends" {
  post = rod(vec(0, 0, 0), vec(0, 8, 0), 2)
  expect post.span(rightward, 99) == Span { enter: 8, leave: 12 }
  expect post.span(Ray { origin: vec(1, 10, 0), direction: -up }, 99)
    == Span { enter: 2, leave: 10 }
  expect post.normal_at(vec(1, 8, 0)) == up
  expect post.normal_at(vec(2, 5, 0)) == vec(1, 0, 0)
  expect post.contains(vec(1, 7, 1)) and not post.contains(vec(1, 9, 1))
}
