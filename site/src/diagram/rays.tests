import ../known { puzzle_for }
import ../light/camera { middle }
import ../light/optics { light_at }
import ../light/samples { coin_in_tank }
import ../light/space { vec }
import ../rules/images { find_sightings }

fn is_near(a: Vec, b: Vec) -> Bool { (a - b).length() < 0.01 }

test "the coin's light runs from its top to the eye, with one bend of 12.9° at the surface" {
  scene = coin_in_tank()
  path = light_at(scene, middle)
  corners = corners_of(path)
  expect is_near(corners[0], vec(0, 0.65, -1.947)) and is_near(corners[1], vec(0, 8.53, 3))
  expect corners.last() == scene.camera.eye

  [bend] = bends_in(path) else panic("there is one bend")
  expect bend.from == :liquid(:water) and bend.into == :air
  expect bend.degrees.is_near(45.0 - 32.118, 0.001) and is_near(bend.place, corners[1])
}

test "wherever a dealt target shows, the bends that are named account for its light's whole turn" {
  set_time_limit(2m)
  scene = puzzle_for(each(0..32), seed: 77).scene
  for spot in find_sightings(scene) {
    path = light_at(scene, spot)
    turn = degrees_between(path.legs[0].ray.direction, path.last().ray.direction)
    expect turn < bends_in(path).sum(bend => bend.degrees) + 1.0
  }
}

test "followed straight back, that light seems to start higher up" {
  expect is_near(straight_back(coin_in_tank(), middle), vec(0, 2.019, -3.511))
}

test "a line grows along its corners" {
  line: List<Vec> = [vec(0, 0, 0), vec(1, 0, 0), vec(1, 3, 0)]
  expect first_part(line, 0.5) == [vec(0, 0, 0), vec(1, 0, 0), vec(1, 1, 0)]
  expect first_part(line, 1) == line
}
