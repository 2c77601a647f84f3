// Positions and speeds that need fractions, for moving and drawing.
import ./geometry { Area, Point, farthest }

pub data Vector { x: F64 = 0.0, y: F64 = 0.0 }
pub Vector is vector

pub fn Vector.at(point: Point) -> Vector { Vector { x: F64(point.x), y: F64(point.y) } }

// Angles are in radians, clockwise from the east.
pub fn Vector.toward(angle: F64) -> Vector { Vector { x: angle.cos(), y: angle.sin() } }

pub fn Vector.length(self) -> F64 { @dot(self).sqrt() }
pub fn Vector.angle(self) -> F64 { @y.atan2(@x) }
pub fn Vector.dot(self, other: Vector) -> F64 { @x * other.x + @y * other.y }
pub fn Vector.cross(self, other: Vector) -> F64 { @x * other.y - @y * other.x }

pub fn Vector.at_most(self, length: F64) -> Vector {
  if @length() > length { self * (length / @length()) } else { self }
}

pub fn Vector.nearest_in(self, area: Area) -> Vector {
  Vector {
    x: @x.clamp(F64(area.left), F64(area.right)),
    y: @y.clamp(F64(area.top), F64(area.bottom)),
  }
}

pub fn Vector.rounded(self) -> Point {
  Point {
    x: @x.round().to_int_clamped(-farthest, farthest),
    y: @y.round().to_int_clamped(-farthest, farthest),
  }
}
