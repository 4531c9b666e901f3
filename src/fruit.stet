// Which blossoms become fruit, and how large it grows.

import ./form { Form, Percent, Units }
import ./shade { Light, whole_percent }
import ./wood { BranchId, is_rising }

// Its size is the units of growth that it took.
pub data Fruit { branch: BranchId, size: Units }

// What became of a season's blossoms. Both lists are in order of id.
pub data Crop { fruits: List<Fruit> = [], dropped: List<BranchId> = [], total: Units = 0 }

// Makes each blossom a fruit or drops it. The blossoms are in order of id, `light` has an item for
// every branch, and `left` is the growth that the shoots didn't use.
pub fn bear(
  blossoms: [BranchId],
  light: [Light],
  left: Units,
  sunlight: Percent,
  form: Form,
) -> Crop {
  proved require is_rising(blossoms) and every id in blossoms { id < light.size }
  proved require form.fruiting is not none or blossoms.is_empty()
  claim never panics
  claim result.total == result.fruits.sum(fruit => fruit.size) and result.total * 2 <= left
  claim is_in_order(result.fruits) and is_rising(result.dropped)
  claim every id: BranchId {
    blossoms.has(id) == (is_in_fruit(result.fruits, id) or result.dropped.has(id))
      and not (is_in_fruit(result.fruits, id) and result.dropped.has(id))
  }

  claim every fruit in result.fruits { blossoms.has(fruit.branch) }
  claim if form.fruiting is some(habit) {
    allowance = allowance_from(left, sunlight)
    shares_fairly(result.fruits, result.dropped.size, allowance, habit.fruit_size)
  }

  claim every fruit in result.fruits {
    every id in result.dropped {
      goes_before(fruit.branch, light[fruit.branch], id, light[id])
    }
  }

  full_size = form.fruiting?.fruit_size else return Crop {}
  allowance = left * sunlight / (2 * 100)
  count = min(blossoms.size, allowance / full_size.ceil_div(4))
  if count == 0 { return Crop { dropped: blossoms } }

  // The sort is stable, so the lowest id goes first among equals.
  ranked = blossoms.sorted_by(id => -whole_percent(light[id]))
  size = min(allowance / count, full_size)
  Crop {
    fruits: ranked[..count].sorted().map(branch => Fruit { branch, size }),
    dropped: ranked[count..].sorted(),
    total: count * size,
  }
}

pub spec fn is_in_fruit(fruits: [Fruit], id: Int) -> Bool {
  any fruit in fruits { fruit.branch == id }
}

// The fruits are in order of id, and no branch has two.
pub spec fn is_in_order(fruits: [Fruit]) -> Bool {
  every later in 0..fruits.size {
    every earlier in 0..later { fruits[earlier].branch < fruits[later].branch }
  }
}

// The crop may have half of the growth that the shoots left, times the sunlight, which is in
// percent. That's rounded down once.
pub spec fn allowance_from(left: Int, sunlight: Int) -> Int { left * sunlight / (2 * 100) }

// Each fruit has an equal share, from a quarter of the full size to all of it. A blossom drops only
// if one more fruit would leave each with less than the quarter.
pub spec fn shares_fairly(fruits: [Fruit], dropped: Int, allowance: Int, full_size: Int) -> Bool {
  (dropped == 0 or (fruits.size + 1) * ((full_size + 3) / 4) > allowance)
    and every fruit in fruits {
      fruit.size == min(allowance / fruits.size, full_size) and fruit.size * 4 >= full_size
    }
}

// The better lit blossom goes first, by whole percent, and then the lower id. The light is in
// thousandths.
pub spec fn goes_before(id: Int, light: Int, other: Int, other_light: Int) -> Bool {
  light / 10 > other_light / 10 or (light / 10 == other_light / 10 and id < other)
}
