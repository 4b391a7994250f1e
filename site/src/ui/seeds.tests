import test_tabs

import ../known { low_tip }
import ../playing { open_game, practice, reload, reveal_scene }

with test_tabs

test "the same choice gives new scenes each time, even after a reload" {
  set_time_limit(3m)
  tab = open_game(seed: 77)
  var scenes = Set<Text>()
  for _ in 0..2 {
    practice(tab)
    scenes.add(reveal_scene(tab, low_tip))
    reload(tab)
  }

  expect scenes.size == 2
}
