// Which wood sets blossom, and how a blossom comes off.

import ./form { Form, Fruiting }
import ./fruit { Fruit, is_in_fruit }
import ./shade as shading { Shade }
import ./wood as woods { Branch, BranchId }

// Sets a blossom on each branch that's fit for one and bore none of these fruits, and returns their
// ids. The shade is that of the wood as it stands.
pub fn set(edit wood: [Branch], fruits: [Fruit], shade: Shade, habit: Fruiting) -> List<BranchId> {
  proved require every fruit in fruits { fruit.branch < wood.size }
  proved require every branch in wood { not branch.has_blossom }
  claim never panics except [shading.coordinate_of]
  claim woods.differs_only_in_blossom(old wood, wood)
  claim woods.is_rising(result)
    and every id: BranchId { result.has(id) == woods.is_in_blossom(wood, id) }
  claim every id, now in wood {
    now.has_blossom
      == (now.fate is :living
        and suits(now, shade.light_at(now.end), habit)
        and not is_in_fruit(fruits, id))
  }

  var has_borne = List.filled(wood.size, false)
  for at, fruit in fruits {
    invariant has_borne.size == wood.size
      and every id in 0..wood.size { has_borne[id] == is_in_fruit(fruits[..at], id) }

    has_borne[fruit.branch] = true
  }

  var ids = List<BranchId>()
  for id, edit branch in wood {
    invariant woods.is_rising(ids) and every other in ids { other < id }

    if not has_borne[id] and is_fit(branch, shade, habit) {
      branch.has_blossom = true
      ids.push(id)
    }
  }

  ids
}

// Takes the blossom off each chosen branch that has one, and returns their ids.
pub fn take_off(edit wood: [Branch], is_chosen: pure fn(Branch) -> Bool) -> List<BranchId> {
  claim never panics
  claim woods.differs_only_in_blossom(old wood, wood)
  claim every id, was in old wood {
    wood[id].has_blossom == (was.has_blossom and not is_chosen(was))
  }

  claim woods.lists_lost_blossoms(result, old wood, wood)

  var ids = List<BranchId>()
  for id, edit branch in wood {
    if branch.has_blossom and is_chosen(branch) {
      branch.has_blossom = false
      ids.push(id)
    }
  }

  ids
}

// Takes off every blossom, and returns their ids. A tree with no habit is spared the search.
pub fn take_all(edit wood: [Branch], form: Form) -> List<BranchId> {
  proved require form.fruiting is not none or every branch in wood { not branch.has_blossom }
  claim never panics
  claim woods.differs_only_in_blossom(old wood, wood)
    and every branch in wood { not branch.has_blossom }
  claim woods.is_rising(result)
    and every id: BranchId { result.has(id) == woods.is_in_blossom(old wood, id) }

  if form.fruiting is none { [] } else { take_off(edit wood, _ => true) }
}

fn is_fit(branch: Branch, shade: Shade, habit: Fruiting) -> Bool {
  branch.is_living()
    and branch.bare_seasons == 0
    and habit.youngest <= branch.age <= habit.oldest
    and shading.whole_percent(shade.light_at(branch.end)) >= habit.least_light
    and branch.slope() <= habit.steepest
}

// Whether a living branch that bore no fruit sets a blossom. The light is in thousandths.
pub spec fn suits(branch: Branch, light: Int, habit: Fruiting) -> Bool {
  habit.youngest <= branch.age <= habit.oldest
    and light >= habit.least_light * 10
    and branch.slope() <= habit.steepest
    and branch.bare_seasons == 0
}
