import ../light/samples
import ./deal { Ticket }

fn listed(spots: [Spot]) -> Text {
  spots.map(spot => "({spot.x.to_fixed(0)}, {spot.y.to_fixed(0)})").join(" ")
}

// Rounds are counted from one here, as they are on the page.
fn images_in(seed: Int, round: Size) -> Text {
  listed(deal.deal(Ticket { seed, number: round - 1 }).images)
}

test "a view that a rim or a corner cuts in two or three is one image, as large as all its pieces" {
  set_time_limit(2m)
  expect images_in(52, 2) == "(393, 412) (355, 295) (303, 407)"
  expect images_in(114, 4) == "(358, 371) (386, 261)"
  found = find_images(samples.marble_in_three_pieces()).filter(image => not image.is_reflection)
  expect listed(found.map(image => image.spot)) == "(378, 318) (437, 411) (335, 386)"
}

// These were read from the program as it was before it counted images by their middles.
test "a flight whose images were already counted rightly keeps its scenes and its images" {
  set_time_limit(2m)
  expect List.filled_by(8, place => images_in(77, place + 1)) == [
    "(342, 418) (353, 310)",
    "(402, 406) (367, 326) (298, 404)",
    "(452, 322)",
    "(305, 348)",
    "(420, 276) (475, 366) (322, 373)",
    "(403, 406) (365, 302) (277, 399)",
    "(301, 400) (326, 289) (286, 453)",
    "(288, 386)",
  ]
}

test "a scene isn't dealt if one of two tips that touch is too near the truth" {
  set_time_limit(2m)
  puzzle = deal.deal(Ticket { seed: 18, number: 7 })
  expect not light_at(puzzle.scene, Spot { x: 427, y: 380 }).reaches_target()
}
