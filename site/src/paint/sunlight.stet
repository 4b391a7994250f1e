// Works out the shadows and the bright curves that the vessels throw on the table, by tracing a
// grid of sunbeams and adding up where they land.
import ../light/optics { trace }
import ../light/space { Ray, Vec, vec }
import ../light/world { World }
import ./colors { Color, black, white }
import ./materials { passed_by, toward_sun }

// A square of the table, in rows. Beyond it the table is in full sun.
pub type Sunlight { cells_across: Int, cells: List<Color> }

const side = 56.0
const corner = vec(-25, 0, -28)

pub fn Sunlight.on(world: World, cells_across: Int) -> Sunlight {
  var light = Sunlight { cells_across, cells: List.filled(cells_across * cells_across, black) }
  for row in 0..cells_across {
    for column in 0..cells_across {
      light.add_beam(world, corner + vec(F64(column), 0, F64(row)) * (side / F64(cells_across)))
    }
  }

  // Blurring hides the grid of beams where a vessel has spread them apart.
  for _ in 0..cells_across / 100 {
    light.blur(1)
    light.blur(cells_across)
  }

  light
}

pub fn Sunlight.at(self, point: Vec) -> Color {
  // The cells along the edge are dim, since no beams land beyond them.
  shares = @cells_around(point, margin: 6) else return white
  var sum = black
  for (cell, share) in shares { sum += @cells[cell] * share }
  sum
}

fn Sunlight.add_beam(edit self, world: World, aim: Vec) {
  path = trace(world, Ray { origin: aim + toward_sun * 24.0, direction: -toward_sun })
  if path.last().obstacle != :tabletop { return }
  var beam = white
  for leg in path.legs {
    beam = beam.times(passed_by(leg))
    if leg.medium == :glass { beam *= 0.9 }
  }

  shares = @cells_around(path.last().end(), margin: 0) else return
  for (cell, share) in shares { @cells[cell] += beam * share }
}

// The four cells nearest a point, each with its share of that point.
fn Sunlight.cells_around(self, point: Vec, margin: Int) -> [(Int, F64); 4]? {
  place = (point - corner) * (F64(@cells_across) / side)
  column = try place.x.floor().to_int(margin, @cells_across - 2 - margin)
  row = try place.z.floor().to_int(margin, @cells_across - 2 - margin)
  (right, near) = (place.x - F64(column), place.z - F64(row))
  first = row * @cells_across + column
  [
    (first, (1.0 - right) * (1.0 - near)),
    (first + 1, right * (1.0 - near)),
    (first + @cells_across, (1.0 - right) * near),
    (first + @cells_across + 1, right * near),
  ]
}

fn Sunlight.blur(edit self, stride: Int) {
  sharp = copy @cells
  for i in stride..sharp.size - stride {
    @cells[i] = (sharp[i - stride] + sharp[i] * 2.0 + sharp[i + stride]) * 0.25
  }
}
