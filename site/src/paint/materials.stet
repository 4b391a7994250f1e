// What things look like. Nothing here changes where light goes.
import ../light/optics { Leg, LightPath, reflect }
import ../light/space { Vec, vec }
import ../light/target { Target }
import ./colors { Color, black, color, liquid_hex, thing_hex, white }
import ./sunlight { Sunlight }

pub const toward_sun = vec(-0.62, 0.77, 0.12).normalize_or_zero()

const sunshine = vec(0.62, 0.55, 0.42)
const shade = vec(0.34, 0.38, 0.45)

// The color of the light that comes back along a line of sight.
pub fn color_of(path: LightPath, target: Target, sunlight: Sunlight) -> Color {
  var light = surface_color(path.last(), target, sunlight)

  // Green syrup would turn a cherry to mud, and glare would bleach it, so the target gets less of
  // both.
  strength = if path.reaches_target() { 0.35 } else { 1.0 }
  for i, leg in reverse path.legs {
    arriving = if path.legs.get(i + 1) is some(next) { with_glint(light, leg, next) } else { light }
    light = light.mix(arriving.times(passed_by(leg)) + glow_of(leg), strength)
  }

  light
}

// The share of each color that survives a leg. A liquid has its own color when it's 7 cm deep.
pub fn passed_by(leg: Leg) -> Color {
  absorbed = match leg.medium {
    :air => return white
    :glass => vec(0.42, 0.17, 0.17) * leg.length
    :liquid(liquid) => (white.over(color(liquid_hex(liquid))) - white) * (leg.length / 7.0)
  }

  white.over(white + absorbed)
}

// Glass and liquid scatter a little of the room's light, which gives them body.
fn glow_of(leg: Leg) -> Color {
  match leg.medium {
    :air => black
    :glass => vec(0.004, 0.012, 0.011) * leg.length
    :liquid(liquid) => color(liquid_hex(liquid)) * (0.003 * leg.length)
  }
}

// A surface that touches air mirrors some of the room, by Schlick's approximation.
fn with_glint(light: Color, leg: Leg, next: Leg) -> Color {
  if (leg.medium == :air) == (next.medium == :air) { return light }
  in_air = if leg.medium == :air { leg.ray.direction } else { next.ray.direction }
  slant = 1.0 - in_air.dot(leg.normal).abs()
  share = 0.04 + 0.9 * slant * slant * slant * slant * slant
  light.mix(room_color(reflect(leg.ray.direction, leg.normal)), share)
}

// The room has a tall window behind the player's left shoulder, and a narrow one to the right.
fn room_color(direction: Vec) -> Color {
  bearing = direction.x / (direction.x.abs() + direction.z.abs() + 1e-9)
  windows = if direction.z > 0.0 {
    band(bearing, -0.62, 0.1) + 0.5 * band(bearing, 0.85, 0.04)
  } else {
    0.0
  }

  vec(0.42, 0.5, 0.52) * (1.0 + 0.9 * direction.y)
    + white * (4.0 * windows * band(direction.y, 0.1, 0.75))
}

fn surface_color(leg: Leg, target: Target, sunlight: Sunlight) -> Color {
  point = leg.end()
  match leg.obstacle {
    :tabletop => cloth_color(point).times(shade + sunshine.times(sunlight.at(point)))
    :wall => tile_color(point)
    :target =>
      glossy(target_color(target, point - target.center), leg, is_metal: target.thing == :coin)
    :stem => glossy(stem_color(target, point - target.center), leg)
    :sky | :clear => room_color(leg.ray.direction).min(white)
  }
}

// The cloth's straight lines show how each vessel bends the view.
fn cloth_color(point: Vec) -> Color {
  checks = (stripe(point.x, 3, 0.75) + stripe(point.z, 3, 0.75)) / 2.0
  dusk = 1.0 / (1.0 + point.length_squared() / 1300.0)
  color(0xfdf6e6).mix(color(0x9fbcc4), checks) * dusk
}

fn tile_color(point: Vec) -> Color {
  row = (point.y / 4.0).floor()
  along = point.x + row * 4.0
  glaze = 0.5 + 0.5 * ((along / 8.0).floor() * 12.9 + row * 7.3).sin()
  grout = max(stripe(along, 8, 0.1), stripe(point.y, 4, 0.1))
  lighting = (0.55 + 0.45 * ramp(point.y / 6.0)) / (1.0 + point.x * point.x / 1500.0)
  color(0x14565e).mix(color(0x1f7379), glaze).mix(color(0x8fb0a8), grout) * lighting
}

fn target_color(target: Target, offset: Vec) -> Color {
  plain = color(thing_hex(target.thing))
  match target.thing {
    :coin =>
      plain * (1.0 - 0.55 * band(offset.length(), 0.9, 0.08) - 0.55 * band(offset.length(), 0, 0.3))
    :marble => plain.mix(
      color(0xd8ccff),
      stripe(offset.y + offset.x * 0.6 + 0.15 * (offset.x * 5.0).sin(), 0.9, 0.07),
    )
    :straw | :cherry => plain
  }
}

fn stem_color(target: Target, offset: Vec) -> Color {
  if target.thing != :straw { return color(0x5d7a26) }
  along = offset.dot(target.lean)
  outward = offset - target.lean * along
  twist = outward.x.atan2(outward.z).to_degrees() / 360.0
  white.mix(color(0x1d3f8f), stripe(along + twist * 1.8, 1.8, 0.4))
}

fn glossy(paint: Color, leg: Leg, is_metal: Bool = false) -> Color {
  lighting =
    shade * (1.15 + 0.5 * leg.normal.y) + sunshine * (1.2 * max(0.0, leg.normal.dot(toward_sun)))
  highlight = band(reflect(leg.ray.direction, leg.normal).dot(toward_sun), 1, 0.07)
  paint.times(lighting) + (if is_metal { paint } else { white }) * (0.8 * highlight)
}

// It's 1 within `half_width` of each multiple of the period, and 0 elsewhere, with a soft edge.
fn stripe(x: F64, period: F64, half_width: F64) -> F64 {
  distance = (x - (x / period + 0.5).floor() * period).abs()
  ramp((half_width - distance) / 0.08 + 0.5)
}

// It's 1 near the center, and fades to 0 by `half_width` away.
fn band(x: F64, center: F64, half_width: F64) -> F64 {
  ramp(2.0 - 2.0 * (x - center).abs() / half_width)
}

fn ramp(x: F64) -> F64 {
  if x <= 0.0 { 0.0 } else if x >= 1.0 { 1.0 } else { x * x * (3.0 - 2.0 * x) }
}
