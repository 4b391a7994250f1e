// Paints the picture by tracing a line of sight for each pixel. The page runs this as Wasm.
import ../light/camera { Spot, picture_height, picture_width }
import ../light/optics { light_at, trace }
import ../light/world { Scene, World }
import ./colors { Color, black, screen_level }
import ./materials { color_of }
import ./sunlight { Sunlight }

// Drafts are quick enough to show liquid moving. `scale` is the pixels for each unit of a Spot.
pub table Quality | scale: F64 | sun_cells: Int {
  draft           | 0.6        | 100
  fine            | 1.5        | 400
}

// The picture is painted in quarters, each on its own core. The vessel is in the middle, so they
// take about as long as each other.
pub table Quarter | column: Int | row: Int {
  top_left        | 0           | 0
  top_right       | 1           | 0
  bottom_left     | 0           | 1
  bottom_right    | 1           | 1
}

pub fn Quality.quarter_size(self) -> (Int, Int) {
  half = @scale / 2.0
  (
    (F64(picture_width) * half).round().to_int_clamped(),
    (F64(picture_height) * half).round().to_int_clamped(),
  )
}

data Studio { scene: Scene, world: World, sunlight: Sunlight, corner: Spot, scale: F64 }

// Returns rows of pixels, each with a byte for red, green, blue and opacity.
export fn paint(scene: Scene, fill: F64, quality: Quality, quarter: Quarter) -> List<u8> {
  // Each pixel has the color of the light that the diagram would trace from its middle. In the
  // sharp picture it may instead be a blend of four such colors, from within the pixel.
  spec size = quality.quarter_size()
  spec order = Order { scene, fill, quality, quarter }
  claim result.size == size.0 * size.1 * 4
  claim every i in 0..size.0 * size.1 {
    has_pixel(result, i, order.explained_color(F64(i % size.0) + 0.5, F64(i / size.0) + 0.5))
      or (quality == :fine
        and has_pixel(result, i, order.explained_blend(F64(i % size.0), F64(i / size.0))))
  }

  world = World.of(scene, fill)
  sunlight = Sunlight.on(world, quality.sun_cells)
  corner = Spot {
    x: F64(quarter.column * picture_width / 2),
    y: F64(quarter.row * picture_height / 2),
  }

  studio = Studio { scene, world, sunlight, corner, scale: quality.scale }
  (width, height) = quality.quarter_size()
  var colors =
    List.filled_by(width * height, i => studio.sample(F64(i % width) + 0.5, F64(i / width) + 0.5))
  prove every i in 0..colors.size {
    identical(colors[i], order.explained_color(F64(i % width) + 0.5, F64(i / width) + 0.5))
  }

  if quality == :fine {
    for i in edges_in(colors, width) {
      invariant colors.size == width * height
      invariant every j in 0..colors.size {
        identical(colors[j], order.explained_color(F64(j % width) + 0.5, F64(j / width) + 0.5))
          or identical(colors[j], order.explained_blend(F64(j % width), F64(j / width)))
      }

      colors[i] = studio.smooth_sample(F64(i % width), F64(i / width))
      prove identical(colors[i], order.explained_blend(F64(i % width), F64(i / width)))
    }
  }

  to_bytes(colors)
}

fn Studio.sample(self, x: F64, y: F64) -> Color {
  sight = @scene.camera.line_of_sight(@corner.moved(x / @scale, y / @scale))
  color_of(trace(@world, sight), @scene.target, @sunlight)
}

fn Studio.smooth_sample(self, left: F64, top: F64) -> Color {
  var sum = black
  for (x, y) in [(0.125, 0.375), (0.625, 0.125), (0.875, 0.625), (0.375, 0.875)] {
    sum += @sample(left + x, top + y)
  }

  sum / 4.0
}

// The pixels that differ sharply from a neighbor, and would look jagged with one sample each.
fn edges_in(colors: [Color], width: Int) -> List<Int> {
  var edges = List<Int>()
  for i, own in colors {
    neighbors = [i - width, i - 1, i + 1, i + width]
    if neighbors.any(n => colors.get(n) is some(other) and (other - own).length_squared() > 0.02) {
      edges.push(i)
    }
  }

  edges
}

fn to_bytes(colors: [Color]) -> List<u8> {
  claim result.size == colors.size * 4
  claim every i, light in colors { has_pixel(result, i, light) }

  var bytes = List<u8>()
  for light in colors {
    bytes.extend([screen_level(light.x), screen_level(light.y), screen_level(light.z), 255])
  }

  bytes
}

// The rest is only for the claims, and shares none of the Studio's code.
data Order { scene: Scene, fill: F64, quality: Quality, quarter: Quarter }

spec fn Order.explained_color(self, x: F64, y: F64) -> Color {
  spot = Spot {
    x: F64(@quarter.column * 400) + x / @quality.scale,
    y: F64(@quarter.row * 300) + y / @quality.scale,
  }

  sunlight = Sunlight.on(World.of(@scene, @fill), @quality.sun_cells)
  color_of(light_at(@scene, spot, fill: @fill), @scene.target, sunlight)
}

spec fn Order.explained_blend(self, left: F64, top: F64) -> Color {
  (
    black + @explained_color(left + 0.125, top + 0.375)
      + @explained_color(left + 0.625, top + 0.125) + @explained_color(left + 0.875, top + 0.625)
      + @explained_color(left + 0.375, top + 0.875)
  ) / 4.0
}

spec fn has_pixel(bytes: [u8], i: Int, light: Color) -> Bool {
  0 <= i
    and i * 4 + 3 < bytes.size
    and bytes[i * 4] == screen_level(light.x)
    and bytes[i * 4 + 1] == screen_level(light.y)
    and bytes[i * 4 + 2] == screen_level(light.z)
    and bytes[i * 4 + 3] == 255
}
