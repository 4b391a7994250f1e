import test_tabs { css }

import ../playing { open_round }

test "the page asks for the point that it scores" with test_tabs {
  set_time_limit(2m)
  (number, part) = each((0, "red tip"), (1, "coin"))
  expect open_round(number).texts(css("footer strong"))
    == ["Mark where the middle of the {part} really is."]
}
