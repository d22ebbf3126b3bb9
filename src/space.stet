// Positions in the hall, in whole millimeters. As the audience sees it, x runs to the right from
// the center line, y runs away from the stage's front edge, and z runs up from the floor.

// This bound is what lets the exact test for a cone fit in 128 bits.
pub const max_coordinate = 500_000

pub type Coordinate = Int where -max_coordinate <= it <= max_coordinate
pub type Distance = Int where -2 * max_coordinate <= it <= 2 * max_coordinate

pub data Point { x: Coordinate, y: Coordinate, z: Coordinate }

// The way from one point to another.
pub data Offset { x: Distance, y: Distance, z: Distance }

pub fn Point.to(self, other: Point) -> Offset {
  Offset { x: other.x - @x, y: other.y - @y, z: other.z - @z }
}

pub fn Offset.dot(self, other: Offset) -> Int { @x * other.x + @y * other.y + @z * other.z }

pub fn Offset.vector(self) -> Vector { Vector { x: F64(@x), y: F64(@y), z: F64(@z) } }

// A direction in floating point, for the trigonometry that's done once for each lamp.
pub data Vector { x: F64, y: F64, z: F64 }

pub fn Vector.times(self, factor: F64) -> Vector {
  Vector { x: @x * factor, y: @y * factor, z: @z * factor }
}

pub fn Vector.plus(self, other: Vector) -> Vector {
  Vector { x: @x + other.x, y: @y + other.y, z: @z + other.z }
}

pub fn Vector.cross(self, other: Vector) -> Vector {
  Vector {
    x: @y * other.z - @z * other.y,
    y: @z * other.x - @x * other.z,
    z: @x * other.y - @y * other.x,
  }
}

pub fn Vector.unit(self) -> Vector { @times(1.0 / (@x * @x + @y * @y + @z * @z).sqrt()) }
