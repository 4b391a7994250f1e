import ./solid { Solid, ball, rod }
import ./space { Vec, up }

// `radius` is half its width, and `rest` is the height of its middle over what it lies on.
pub table Thing | label: Str    | radius: F64 | rest: F64 {
  straw         | "straw's tip" | 0.42        | 0.75
  cherry        | "cherry"      | 1.0         | 1.01
  coin          | "coin"        | 1.15        | 0.13
  marble        | "marble"      | 0.85        | 0.86
}

// `center` is the point that the player is asked for. A straw or a stalk rises along `lean`.
pub data Target { thing: Thing, center: Vec, lean: Vec = up }

pub const straw_length = 17.0
const tip_length = 1.1

// The part that the player has to find.
pub fn Target.body(self) -> Solid {
  match @thing {
    :straw => rod(@along(-tip_length / 2.0), @along(tip_length / 2.0), @thing.radius)
    :coin => rod(@center - up * 0.12, @center + up * 0.12, @thing.radius)
    :cherry | :marble => ball(@center, @thing.radius)
  }
}

// The rest of a straw, or a cherry's stalk. Seeing this doesn't count as seeing the target.
pub fn Target.stem(self) -> Solid? {
  end = try @stem_end()
  rod(@along(tip_length / 2.0), end, @stem_radius())
}

pub fn Target.stem_end(self) -> Vec? {
  match @thing {
    :straw => @along(straw_length)
    :cherry => @along(2.9)
    :coin | :marble => none
  }
}

pub fn Target.stem_radius(self) -> F64 {
  if @thing == :straw { 0.38 } else { 0.07 }
}

fn Target.along(self, distance: F64) -> Vec { @center + @lean * distance }
