// Rotations of points and directions.

import ./wood { Point }

// Turns a point about an axis through the origin, which is a unit vector. The angle is in radians.
pub fn turned(point: Point, axis: Point, angle: F64) -> Point {
  along = axis.scale(axis.dot(point))
  along + (point - along).scale(angle.cos()) + axis.cross(point).scale(angle.sin())
}

// Returns the unit vector nearest to `hint` that's at a right angle to a unit vector.
pub fn square_to(direction: Point, hint: Point) -> Point {
  across = hint - direction.scale(direction.dot(hint))

  // A hint that's almost parallel leaves nothing but rounding error.
  square = if across.length() > 1e-6 { across.normalize() } else { direction.unit_perpendicular() }
  square else panic("a direction is a unit vector")
}
