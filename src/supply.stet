// What a tree has to grow with, as a season starts.

import ./foliage { cast_shade }
import ./form { Form, Season, Units }
import ./sap { Load }
import ./shade as shading { Light, Shade }
import ./winter { Winter }
import ./wood as woods { Branch }

pub data Supply {
  // The shade of the wood as it stands.
  shade: Shade,
  // For each branch, the light at its end, and the millimetres of leafy shoot that its limb
  // carries.
  light: List<Light>,
  leaves: List<Size>,
  // What reaches the foot of the trunk.
  trunk: Load,
  // What the leaves gathered, in whole units.
  gathered: Units,
  // That, plus what was in store.
  available: Units,
}

// Lights the leaves, counting the shoots that were cut this winter, and adds what they gather to
// what's `stored`.
pub fn Supply.gather(
  wood: [Branch],
  winter: Winter,
  stored: Units,
  season: Season,
  form: Form,
) -> Supply {
  proved require wood.size > 0 and woods.is_connected(wood) and woods.has_length(wood)
  proved require woods.total_length(wood) <= woods.most_wood and winter.fits(wood)
  claim never panics except [shading.coordinate_of]
  claim result.light.size == wood.size and result.leaves.size == wood.size
  claim cast_shade(wood, form) returns _ and identical(result.shade, cast_shade(wood, form))
  claim every id, branch in wood {
    result.shade.light_at(branch.end) returns _
      and (branch.fate is not :living or result.light[id] == result.shade.light_at(branch.end))
  }

  claim every id, length in result.leaves {
    length <= woods.most_wood and (length > 0) == woods.carries_leaves(wood, id, winter.first_new)
  }

  claim result.available == stored + result.gathered
  claim sap.is_within_yield(
    result.gathered,
    woods.leafy_length(wood, winter.first_new),
    season.sunlight,
  )
  claim woods.is_standing(wood, 0) or result.gathered == 0

  shade = cast_shade(wood, form)
  var light = wood.map(branch => shade.light_at(branch.end))
  if winter.summer is some(summer) { foliage.light_cut_shoots(edit light, wood, summer, form) }

  loads = sap.gather(wood, light, winter.first_new)
  gathered = if wood[0].is_living() { sap.harvest(loads[0], season, stored) } else { 0 }
  leaves = loads.map(load => load.leaves)
  Supply { shade, light, leaves, trunk: loads[0], gathered, available: stored + gathered }
}
