// Rotations of points and directions.

import ./wood { Point }

// In millimetres. It's well over the error of swinging a stem that's a kilometre long.
const rounding = 1e-7

// Turns a point about an axis through the origin, which is a unit vector. The angle is in radians.
pub fn turned(point: Point, axis: Point, angle: F64) -> Point {
  along = axis.scale(axis.dot(point))
  along + (point - along).scale(angle.cos()) + axis.cross(point).scale(angle.sin())
}

// Returns the unit vector nearest to `hint` that's at a right angle to a unit vector.
pub fn square_to(direction: Point, hint: Point) -> Point {
  across = hint - direction.scale(direction.dot(hint))

  // A hint that's almost parallel leaves nothing but rounding error.
  square = if across.length() > 1e-6 { across.normalize() } else { direction.unit_perpendicular() }
  square else panic("a direction is a unit vector")
}

// A turn about the line through `pivot` that runs along `axis`.
pub data Swing { pivot: Point, axis: Point, angle: F64 }

// Returns the smallest swing that takes one unit vector to another.
pub fn Swing.between(from: Point, to: Point, pivot: Point) -> Swing {
  across = from.cross(to)

  // Any error that the axis leaves would grow with each tie. So even the slightest turn has its own
  // axis, and for a turn right round, where many would do, it leans equally to both directions.
  axis = if from.dot(to) > 0.0 {
    square_to(from, across.normalize_or_zero())
  } else {
    square_to((from - to).normalize_or_zero(), across)
  }

  Swing { pivot, axis, angle: axis.dot(across).atan2(from.dot(to)) }
}

pub fn Swing.turn(self, direction: Point) -> Point { turned(direction, @axis, @angle) }

// A point that only rounding takes under the ground is left on it.
pub fn Swing.move(self, point: Point) -> Point {
  moved = @pivot + @turn(point - @pivot)
  if -rounding < moved.y < 0.0 { Point { ..moved, y: 0.0 } } else { moved }
}

// Returns the unit vector along any finite vector but zero, however long or short it is.
pub fn unit(direction: Point) -> Point? {
  if not direction.is_finite() { return none }
  longest = direction.max_abs_component()
  if longest == 0.0 { none } else { direction.map(part => part / longest).normalize() }
}
