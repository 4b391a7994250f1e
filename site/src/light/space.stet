// Lengths are in centimeters. The table is at y = 0, x runs to the player's right, and z runs
// toward the player.
import vectors

pub type Vec = vectors.Vec3<F64>

pub fn vec(x: F64, y: F64, z: F64) -> Vec { vectors.vec3(x, y, z) }

pub const up = vec(0, 1, 0)

// A level direction. An angle of zero faces the player, and a quarter turn faces right.
pub fn heading(degrees: F64) -> Vec {
  vec(degrees.to_radians().sin(), 0, degrees.to_radians().cos())
}

pub fn degrees_between(a: Vec, b: Vec) -> F64 { a.cross(b).length().atan2(a.dot(b)).to_degrees() }

// The direction has a length of one, so distances along a ray are in centimeters too.
pub data Ray { origin: Vec, direction: Vec }

pub fn Ray.between(from: Vec, to: Vec) -> Ray {
  Ray { origin: from, direction: (to - from).normalize_or_zero() }
}

pub fn Ray.at(self, distance: F64) -> Vec { @origin + @direction * distance }

// The point on the ray's line that comes closest to another point.
pub fn Ray.nearest_to(self, point: Vec) -> Vec { @at((point - @origin).dot(@direction)) }
