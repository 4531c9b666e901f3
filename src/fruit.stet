// Which blossoms become fruit, and how large it grows.

import ./form { FruitSize, Percent, Units }
import ./shade { Light, whole_percent }
import ./wood { BranchId }

// Its size is the units of growth that it took.
pub data Fruit { branch: BranchId, size: Units }

// What became of a season's blossoms. Both lists are in order of id.
pub data Crop { fruits: List<Fruit> = [], dropped: List<BranchId> = [], total: Units = 0 }

// Makes each blossom a fruit or drops it. The blossoms are in order of id, `light` has an item for
// every branch, and `left` is the growth that the shoots didn't use.
pub fn bear(
  blossoms: [BranchId],
  light: [Light],
  left: Units,
  sunlight: Percent,
  full_size: FruitSize,
) -> Crop {
  allowance = left * sunlight / (2 * 100)
  count = min(blossoms.size, allowance / full_size.ceil_div(4))
  if count == 0 { return Crop { dropped: blossoms } }

  // The sort is stable, so the lowest id goes first among equals.
  ranked = blossoms.sorted_by(id => -whole_percent(light[id]))
  size = min(allowance / count, full_size)
  Crop {
    fruits: ranked[..count].sorted().map(branch => Fruit { branch, size }),
    dropped: ranked[count..].sorted(),
    total: count * size,
  }
}
