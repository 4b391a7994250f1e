// The player's viewpoint, which ties each spot in the picture to a straight line of sight.
import ./space { Ray, Vec, vec }

pub const picture_width = 800
pub const picture_height = 600

// How far the picture is from the eye, in its own pixels.
const focal_length = 900.0

pub data Spot { x: F64, y: F64 }

pub const middle = Spot { x: F64(picture_width) / 2.0, y: F64(picture_height) / 2.0 }

pub fn Spot.distance_to(self, other: Spot) -> F64 { (@x - other.x).hypot(@y - other.y) }

pub proof fn equal_spots_are_no_distance_apart(a: Spot, b: Spot) {
  claim if a == b and a.is_in_picture() { a.distance_to(b) == 0.0 }

  // The prover can't follow hypot, except by running it, and a zero has either sign.
  spec (right, down) = (a.x - b.x, a.y - b.y)
  prove if a == b and a.is_in_picture() { right == 0.0 and down == 0.0 }
  prove every x in [0.0, -0.0] {
    every y in [0.0, -0.0] { x.hypot(y) == 0.0 }
  }
}

pub fn Spot.moved(self, right: F64, down: F64) -> Spot { Spot { x: @x + right, y: @y + down } }

pub fn Spot.is_in_picture(self, margin: F64 = 0.0) -> Bool {
  margin <= @x <= F64(picture_width) - margin and margin <= @y <= F64(picture_height) - margin
}

pub fn Spot.kept_in_picture(self, margin: F64 = 0.0) -> Spot {
  Spot {
    x: max(margin, min(@x, F64(picture_width) - margin)),
    y: max(margin, min(@y, F64(picture_height) - margin)),
  }
}

// Where a line from this spot leaves the picture, once it has passed through another.
pub fn Spot.edge_beyond(self, through: Spot) -> Spot {
  (right, down) = (through.x - @x, through.y - @y)
  steps = min(steps_to_edge(@x, right, picture_width), steps_to_edge(@y, down, picture_height))
  @moved(right * steps, down * steps)
}

fn steps_to_edge(from: F64, step: F64, size: Int) -> F64 {
  if step > 0.0 {
    (F64(size) - from) / step
  } else if step < 0.0 {
    -from / step
  } else {
    F64.max_value()
  }
}

pub data Camera { eye: Vec, forward: Vec, upward: Vec }

// Faces a point from the front of the table, looking down by `pitch` degrees.
pub fn Camera.facing(point: Vec, distance: F64, pitch: F64) -> Camera {
  (sin, cos) = (pitch.to_radians().sin(), pitch.to_radians().cos())
  forward = vec(0, -sin, -cos)
  Camera { eye: point - forward * distance, forward, upward: vec(0, cos, -sin) }
}

pub fn Camera.line_of_sight(self, spot: Spot) -> Ray {
  toward = @forward * focal_length + vec(spot.x - middle.x, 0, 0) + @upward * (middle.y - spot.y)
  Ray { origin: @eye, direction: toward * (1.0 / toward.length_squared().sqrt()) }
}

// Where a point would be seen if nothing bent its light.
pub fn Camera.spot_of(self, point: Vec) -> Spot {
  offset = (point - @eye) / @pixel_size_at(point)
  middle.moved(offset.x, -offset.dot(@upward))
}

// How many centimeters one pixel covers, as far away as this point.
pub fn Camera.pixel_size_at(self, point: Vec) -> F64 { (point - @eye).dot(@forward) / focal_length }
