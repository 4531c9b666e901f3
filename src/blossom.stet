// Which wood sets blossom, and how a blossom comes off.

import ./form { Fruiting, Percent }
import ./fruit { Fruit }
import ./shade as shading { Shade }
import ./wood { Branch, BranchId }

// Sets a blossom on each branch that's fit for one and bore none of these fruits, and returns their
// ids. The shade is that of the wood as it stands.
pub fn set(edit wood: [Branch], fruits: [Fruit], shade: Shade, habit: Fruiting) -> List<BranchId> {
  var has_borne = List.filled(wood.size, false)
  for fruit in fruits { has_borne[fruit.branch] = true }

  var ids = List<BranchId>()
  for id, edit branch in wood {
    if not has_borne[id] and is_fit(branch, shade, habit) {
      branch.has_blossom = true
      ids.push(id)
    }
  }

  ids
}

// Takes the blossom off each chosen branch that has one, and returns their ids.
pub fn take_off(edit wood: [Branch], is_chosen: pure fn(Branch) -> Bool) -> List<BranchId> {
  var ids = List<BranchId>()
  for id, edit branch in wood {
    if branch.has_blossom and is_chosen(branch) {
      branch.has_blossom = false
      ids.push(id)
    }
  }

  ids
}

fn is_fit(branch: Branch, shade: Shade, habit: Fruiting) -> Bool {
  branch.is_living()
    and branch.bare_seasons == 0
    and habit.youngest <= branch.age <= habit.oldest
    and shading.whole_percent(shade.light_at(branch.end)) >= habit.least_light
    and slope(branch) <= habit.steepest
}

// How steeply a branch rises, to the nearest degree. It's negative if the branch droops.
pub fn slope(branch: Branch) -> F64 {
  span = branch.end - branch.start
  span.y.atan2(span.xz().length()).to_degrees().round()
}
