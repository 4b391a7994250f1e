import json { Json }

import ./solid { Solid, Surface, plane_through }
import ./space { Vec, heading, up }

// The indexes of refraction are typical ones for yellow light.
pub table Liquid | label: Str     | index: F64 {
  water          | "water"        | 1.33
  mint           | "mint cordial" | 1.38
  curacao        | "blue syrup"   | 1.42
  rose           | "rose syrup"   | 1.45
  honey          | "honey"        | 1.49
}

pub table Shape | title: Str {
  tumbler       | "Tumbler"
  tank          | "Tank"
  bowl          | "Bowl"
  prism         | "Prism"
}

pub Shape is Json

// `top` is the height of the layer's surface above the table.
pub data Layer { liquid: Liquid, top: F64 }

// Shares the height up to `level` equally among the liquids, which are given from the bottom up.
pub fn layers_up_to(level: F64, liquids: [Liquid]) -> List<Layer> {
  List.filled_by(liquids.size, i => Layer {
    liquid: liquids[i],
    top: level * (F64(i + 1) / F64(liquids.size)),
  })
}

pub data Vessel {
  shape: Shape,
  foot: Vec,    // The middle of its base.
  radius: F64,  // From its middle to the nearest part of its wall, where it's widest.
  height: F64,
  turn: F64 = 0.0,           // The heading of its front wall.
  layers: List<Layer> = [],  // From the bottom up.
}

pub const wall_thickness = 0.16
pub const floor_height = 0.4

// A tank is this many times as long as it is wide.
pub const tank_length = 1.45

// A bowl is a ball with a flat base, and its center is this many radiuses above the table.
pub const bowl_lift = 0.84

// The space within the outside of the glass, up to the rim.
pub fn Vessel.body(self) -> Solid {
  // This sphere cuts nothing off. It comes first since it's the quickest way to rule out a ray.
  bounds = Surface.sphere(@foot + up * (@height / 2.0), @reach().hypot(@height / 2.0) + 0.1)
  Solid { surfaces: [bounds] + @sides(0) + [:plane(up, @height)] }
}

// The space within the inside of the glass. It has no lid, so that the body is open at the top.
pub fn Vessel.hollow(self) -> Solid {
  Solid { surfaces: @sides(wall_thickness) + [:plane(-up, -floor_height)] }
}

// The height of the liquid's surface, or of the floor if there's no liquid.
pub fn Vessel.level(self) -> F64 { @layers.last()?.top else floor_height }

// The layers when only a share of the liquid is left, from 1 for full to 0 for empty.
pub fn Vessel.layers_at(self, fill: F64) -> List<Layer> {
  if fill <= 0.0 { return [] }
  @layers.map(layer => Layer { ..layer, top: floor_height + (layer.top - floor_height) * fill })
}

// How far its furthest corner is from its middle, seen from above.
pub fn Vessel.reach(self) -> F64 {
  match @shape {
    :tumbler | :bowl => @radius
    :tank => @radius * tank_length.hypot(1)
    :prism => @radius * 2.0
  }
}

// The points around its outside at one height, which are its corners if it has any.
pub fn Vessel.ring(self, y: F64) -> List<Vec> {
  (front, side) = (heading(@turn) * @radius, heading(@turn + 90.0) * (@radius * tank_length))
  offsets: List<Vec> = match @shape {
    :tumbler => @spokes(48, @radius)
    :bowl => @spokes(48, (@radius.powi(2) - (y - @radius * bowl_lift).powi(2)).sqrt())
    :tank => [front + side, front - side, -front - side, side - front]
    :prism => @spokes(3, -@reach())
  }

  offsets.map(offset => @foot + offset + up * y)
}

fn Vessel.spokes(self, count: Int, length: F64) -> List<Vec> {
  List.filled_by(count, i => heading(@turn + 360.0 * F64(i) / F64(count)) * length)
}

fn Vessel.sides(self, inset: F64) -> List<Surface> {
  near = @radius - inset
  far = @radius * tank_length - inset
  match @shape {
    :tumbler => [:tube(@foot, up, near)]
    :bowl => [:sphere(@foot + up * (@radius * bowl_lift), near)]
    :tank => [@wall(0, near), @wall(90, far), @wall(180, near), @wall(270, far)]
    :prism => [@wall(0, near), @wall(120, near), @wall(240, near)]
  }
}

fn Vessel.wall(self, degrees: F64, distance: F64) -> Surface {
  outward = heading(@turn + degrees)
  plane_through(@foot + outward * distance, outward)
}
