// The shade that leaves cast, on a coarse grid of cubes.
//
// Light comes from the sky. The leaves in a cell block part of what reaches it, and their shadow
// widens by a cell and fades with each layer that it falls through.

import vectors { vec3 }
import ./wood { Point }

// A share of the open sky's light, in thousandths.
pub type Light = Int where 0 <= it <= 1000

pub const full_light = 1000

// How much of a shadow is left one layer down. Light from the sides fills in the rest.
const persistence = 0.95

// How many cells the grid runs past the outermost leaves. A shadow is faint beyond that.
const margin = 3

// The area is in square millimetres.
pub data Leaves { at: Point, area: F64 }

data Cell { x: Int, y: Int, z: Int }

// The grid covers the cells from `low` to `high`, and all else is in full light. A cell's darkness
// runs from 0 to 1.
pub type Shade { cell_size: F64, low: Cell, high: Cell, darkness: List<F64> }

pub fn Shade.cast(foliage: [Leaves], cell_size: F64) -> Shade {
  var shade = Shade.around(foliage, cell_size)
  var cover = List.filled(shade.darkness.size, 0.0)
  for leaves in foliage {
    index = shade.index_of(leaves.at) else panic("the grid was sized to hold all the leaves")
    cover[index] += leaves.area / (cell_size * cell_size)
  }

  width = shade.width()
  layer_size = width * shade.depth()
  var shadow = List.filled(layer_size, 0.0)
  for layer in reverse 0..shade.height() {
    for at, edit falling in shadow {
      index = layer * layer_size + at
      blocked = (1.0 - falling) * cover[index] / (1.0 + cover[index])

      // A typical leaf is under half of the others in its cell.
      shade.darkness[index] = falling + blocked / 2.0
      falling += blocked
    }

    shadow = spread(shadow, width)
  }

  shade
}

pub fn Shade.light_at(self, point: Point) -> Light {
  index = @index_of(point) else return full_light
  ((1.0 - @darkness[index]) * F64(full_light)).round().to_int_clamped(0, full_light)
}

// Points to the brighter side, and is longer where the light changes faster. It's level, since
// upward is nearly always brighter, and the plant's form says how much its shoots climb.
pub fn Shade.toward_light(self, point: Point) -> Point {
  vec3(
    @brightening(point, vec3(@cell_size, 0.0, 0.0)),
    0.0,
    @brightening(point, vec3(0.0, 0.0, @cell_size)),
  )
}

fn Shade.brightening(self, point: Point, step: Point) -> F64 {
  F64(@light_at(point + step) - @light_at(point - step)) / F64(full_light)
}

// Returns a grid with no shade in it yet, which reaches from the ground to the highest leaves.
fn Shade.around(foliage: [Leaves], cell_size: F64) -> Shade {
  var least = Point.zero(), most = Point.zero()
  for leaves in foliage {
    least = least.min(leaves.at)
    most = most.max(leaves.at)
  }

  low = cell_of(least, cell_size)
  high = cell_of(most, cell_size)
  var shade = Shade {
    cell_size,
    low: Cell { x: low.x - margin, y: low.y, z: low.z - margin },
    high: Cell { x: high.x + margin, y: high.y, z: high.z + margin },
    darkness: [],
  }

  shade.darkness = List.filled(shade.width() * shade.depth() * shade.height(), 0.0)
  shade
}

fn Shade.width(self) -> Int { @high.x - @low.x + 1 }
fn Shade.height(self) -> Int { @high.y - @low.y + 1 }
fn Shade.depth(self) -> Int { @high.z - @low.z + 1 }

fn Shade.index_of(self, point: Point) -> Int? {
  Cell { x, y, z } = cell_of(point, @cell_size)
  if not (@low.x <= x <= @high.x and @low.y <= y <= @high.y and @low.z <= z <= @high.z) {
    return none
  }

  ((y - @low.y) * @depth() + z - @low.z) * @width() + x - @low.x
}

// The trunk runs up the middle of a column of cells, so that no side of the tree is favored.
fn cell_of(point: Point, cell_size: F64) -> Cell {
  Cell {
    x: nearest_int(point.x / cell_size),
    y: nearest_int(point.y / cell_size),
    z: nearest_int(point.z / cell_size),
  }
}

fn nearest_int(number: F64) -> Int { number.round().to_int() else panic("positions are finite") }

// Returns the shadow one layer further down, where each cell's is shared among the nine below it.
fn spread(shadow: [F64], width: Int) -> List<F64> {
  depth = shadow.size / width
  var below = List.filled(shadow.size, 0.0)
  for at, darkness in shadow {
    if darkness == 0.0 { continue }
    x = at % width
    z = at / width
    part = darkness * persistence / 9.0
    for row in max(z - 1, 0)..min(z + 2, depth) {
      for column in max(x - 1, 0)..min(x + 2, width) { below[row * width + column] += part }
    }
  }

  below
}
