// The shade that leaves cast, on a coarse grid of cubes.
//
// Light comes from the sky. The leaves in a cell block part of what reaches it, and their shadow
// widens by a cell and fades with each layer that it falls through.

import vectors { vec3 }
import ./form { Percent }
import ./wood { Point }

// A share of the open sky's light, in thousandths.
pub type Light = Int where 0 <= it <= 1000

pub const full_light = 1000

// Rounds down, so a tip is under a whole percent here just if its exact light is.
pub fn whole_percent(light: Light) -> Percent { light * 100 / full_light }

// How much of a shadow is left one layer down. Light from the sides fills in the rest.
const persistence = 0.95

// How many cells the grid runs past the outermost leaves. A shadow is faint beyond that.
const margin = 3

// The area is in square millimetres.
pub data Leaves { at: Point, area: F64 }

// A tree's cells are sized so that it reaches about 64 of them from the origin, at most.
pub type Coordinate = Int where -1000 <= it <= 1000

data Cell { x: Coordinate, y: Coordinate, z: Coordinate }

// The grid covers the cells from `low` to `high`, with a margin at the sides, and all else is in
// full light. A cell's darkness runs from 0 to 1.
pub type Shade { cell_size: F64, grid: Grid, darkness: List<F64> }
  claim @darkness.size == @grid.size()

data Grid { low: Cell, high: Cell } where low.x <= high.x and low.y <= high.y and low.z <= high.z

pub fn Shade.cast(foliage: [Leaves], cell_size: F64) -> Shade {
  claim never panics except [coordinate_of]

  cells = foliage.map(leaves => cell_of(leaves.at, cell_size))
  grid = Grid.around(cells)
  var cover = List.filled(grid.size(), 0.0)
  for at, leaves in foliage {
    index = grid.index_of(cells[at]) else panic("the grid was sized to hold all the leaves")
    cover[index] += leaves.area / (cell_size * cell_size)
  }

  var darkness = List.filled(grid.size(), 0.0)
  width = grid.width()
  layer_size = width * grid.depth()
  var shadow = List.filled(layer_size, 0.0)
  for layer in reverse 0..grid.height() {
    for at, edit falling in shadow {
      index = layer * layer_size + at
      blocked = (1.0 - falling) * cover[index] / (1.0 + cover[index])

      // A typical leaf is under half of the others in its cell.
      darkness[index] = falling + blocked / 2.0
      falling += blocked
    }

    shadow = spread(shadow, width)
  }

  Shade { cell_size, grid, darkness }
}

pub fn Shade.light_at(self, point: Point) -> Light {
  claim never panics except [coordinate_of]

  index = @grid.index_of(cell_of(point, @cell_size)) else return full_light
  ((1.0 - @darkness[index]) * F64(full_light)).round().to_int_clamped(0, full_light)
}

// Points to the brighter side, and is longer where the light changes faster. It's level, since
// upward is nearly always brighter, and the plant's form says how much its shoots climb.
pub fn Shade.toward_light(self, point: Point) -> Point {
  vec3(
    @brightening(point, vec3(@cell_size, 0.0, 0.0)),
    0.0,
    @brightening(point, vec3(0.0, 0.0, @cell_size)),
  )
}

fn Shade.brightening(self, point: Point, step: Point) -> F64 {
  F64(@light_at(point + step) - @light_at(point - step)) / F64(full_light)
}

// Returns the grid that reaches from the ground to all of these cells.
fn Grid.around(cells: [Cell]) -> Grid {
  claim every cell in cells { result.has(cell) }

  var low = Cell { x: 0, y: 0, z: 0 }, high = low
  for cell in cells {
    low = Cell { x: min(low.x, cell.x), y: min(low.y, cell.y), z: min(low.z, cell.z) }
    high = Cell { x: max(high.x, cell.x), y: max(high.y, cell.y), z: max(high.z, cell.z) }
  }

  Grid { low, high }
}

fn Grid.width(self) -> Int { @high.x - @low.x + 1 + 2 * margin }
fn Grid.height(self) -> Int { @high.y - @low.y + 1 }
fn Grid.depth(self) -> Int { @high.z - @low.z + 1 + 2 * margin }
fn Grid.size(self) -> Int { @width() * @depth() * @height() }

fn Grid.has(self, cell: Cell) -> Bool {
  @low.x - margin <= cell.x <= @high.x + margin
    and @low.y <= cell.y <= @high.y
    and @low.z - margin <= cell.z <= @high.z + margin
}

fn Grid.index_of(self, cell: Cell) -> Int? {
  claim if result is some(index) { 0 <= index < @size() } else { not @has(cell) }

  if not @has(cell) { return none }
  row = (cell.y - @low.y) * @depth() + cell.z - @low.z + margin
  row * @width() + cell.x - @low.x + margin
}

// The trunk runs up the middle of a column of cells, so that no side of the tree is favored.
fn cell_of(point: Point, cell_size: F64) -> Cell {
  Cell {
    x: coordinate_of(point.x / cell_size),
    y: coordinate_of(point.y / cell_size),
    z: coordinate_of(point.z / cell_size),
  }
}

pub fn coordinate_of(cells: F64) -> Coordinate {
  cells.round().to_int(-1000, 1000) else panic("wood lies within the plant's reach")
}

// Returns the shadow one layer further down, where each cell's is shared among the nine below it.
fn spread(shadow: [F64], width: Int) -> List<F64> {
  proved require width > 0
  claim never panics
  claim result.size == shadow.size

  depth = shadow.size / width
  var below = List.filled(shadow.size, 0.0)
  for at, darkness in shadow {
    if darkness == 0.0 { continue }
    x = at % width
    z = at / width
    part = darkness * persistence / 9.0
    for row in max(z - 1, 0)..min(z + 2, depth) {
      for column in max(x - 1, 0)..min(x + 2, width) { below[row * width + column] += part }
    }
  }

  below
}
