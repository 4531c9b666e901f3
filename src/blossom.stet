// Which wood sets blossom, and how a blossom comes off.

import ./foliage { cast_shade }
import ./form { Form, Fruiting }
import ./fruit { Fruit, is_in_fruit }
import ./shade as shading { Shade }
import ./shoots as sprouting { length_from }
import ./wood as woods { Branch, BranchId, Bud }

// Sets a blossom on each branch that's fit for one and bore none of these fruits, and returns their
// ids. A tree with no habit is spared the search.
pub fn set_all(edit wood: [Branch], fruits: [Fruit], form: Form) -> List<BranchId> {
  proved require every fruit in fruits { fruit.branch < wood.size }
  proved require every branch in wood { not branch.has_blossom }
  claim never panics except [shading.coordinate_of]
  claim is_same_wood(old wood, wood)
  claim lists_all(result, wood)
  claim every id, now in wood {
    now.has_blossom
      == (form.fruiting is some(habit)
        and now.fate is :living
        and suits(now, cast_shade(wood, form).light_at(now.end), habit)
        and not is_in_fruit(fruits, id))
  }

  habit = form.fruiting else return []
  ids = set(edit wood, fruits, cast_shade(wood, form), habit)
  proof changes_nothing_else(old wood, wood)
  proof foliage.leaves_ignore_blossom(old wood, wood, form)
  ids
}

// Does that for a habit. The shade is that of the wood as it stands.
fn set(edit wood: [Branch], fruits: [Fruit], shade: Shade, habit: Fruiting) -> List<BranchId> {
  proved require every fruit in fruits { fruit.branch < wood.size }
  proved require every branch in wood { not branch.has_blossom }
  claim never panics except [shading.coordinate_of]
  claim woods.differs_only_in_blossom(old wood, wood)
  claim lists_all(result, wood)
  claim every id, now in wood {
    now.has_blossom
      == (now.fate is :living
        and suits(now, shade.light_at(now.end), habit)
        and not is_in_fruit(fruits, id))
  }

  var has_borne = List.filled(wood.size, false)
  for at, fruit in fruits {
    invariant has_borne.size == wood.size
      and every id in 0..wood.size { has_borne[id] == is_in_fruit(fruits[..at], id) }

    has_borne[fruit.branch] = true
  }

  var ids = List<BranchId>()
  for id, edit branch in wood {
    invariant woods.is_rising(ids) and every other in ids { other < id }

    if not has_borne[id] and is_fit(branch, shade, habit) {
      branch.has_blossom = true
      ids.push(id)
    }
  }

  ids
}

// Takes the blossom off each chosen branch that has one, and returns their ids.
pub fn take_off(edit wood: [Branch], is_chosen: pure fn(Branch) -> Bool) -> List<BranchId> {
  claim never panics
  claim woods.differs_only_in_blossom(old wood, wood)
  claim every id, was in old wood {
    wood[id].has_blossom == (was.has_blossom and not is_chosen(was))
  }

  claim woods.lists_lost_blossoms(result, old wood, wood)

  var ids = List<BranchId>()
  for id, edit branch in wood {
    if branch.has_blossom and is_chosen(branch) {
      branch.has_blossom = false
      ids.push(id)
    }
  }

  ids
}

// Takes off every blossom, and returns their ids. A tree with no habit is spared the search.
pub fn take_all(edit wood: [Branch], form: Form) -> List<BranchId> {
  proved require form.fruiting is not none or every branch in wood { not branch.has_blossom }
  claim never panics
  claim is_same_wood(old wood, wood) and every branch in wood { not branch.has_blossom }
  claim form.fruiting is not none or result.is_empty()
  claim identical(foliage.find_leaves(wood, form), foliage.find_leaves(old wood, form))
  claim lists_all(result, old wood)

  if form.fruiting is none { return [] }
  ids = take_off(edit wood, _ => true)
  proof changes_nothing_else(old wood, wood)
  proof foliage.leaves_ignore_blossom(old wood, wood, form)
  ids
}

fn is_fit(branch: Branch, shade: Shade, habit: Fruiting) -> Bool {
  branch.is_living()
    and branch.bare_seasons == 0
    and habit.youngest <= branch.age <= habit.oldest
    and shading.whole_percent(shade.light_at(branch.end)) >= habit.least_light
    and branch.slope() <= habit.steepest
}

// Whether a living branch that bore no fruit sets a blossom. The light is in thousandths.
pub spec fn suits(branch: Branch, light: Int, habit: Fruiting) -> Bool {
  habit.youngest <= branch.age <= habit.oldest
    and light >= habit.least_light * 10
    and branch.slope() <= habit.steepest
    and branch.bare_seasons == 0
}

// The ids are just those of the branches in blossom, in order.
pub spec fn lists_all(ids: [BranchId], wood: [Branch]) -> Bool {
  woods.is_rising(ids) and every id: BranchId { ids.has(id) == woods.is_in_blossom(wood, id) }
}

// Each blossom on the wood has either fruited or dropped, and nothing else has done either.
pub spec fn ends_each_once(wood: [Branch], fruits: [Fruit], dropped: [BranchId]) -> Bool {
  every id: BranchId {
    has_fruited = is_in_fruit(fruits, id)
    woods.is_in_blossom(wood, id) == (has_fruited or dropped.has(id))
      and not (has_fruited and dropped.has(id))
  }
}

// Only the blossom differs, and so no measure of the wood or its leaves does.
pub spec fn is_same_wood(before: [Branch], after: [Branch]) -> Bool {
  woods.differs_only_in_blossom(before, after)
    and woods.total_length(after) == woods.total_length(before)
    and woods.standing_length(after) == woods.standing_length(before)
    and every first_new: Int { has_same_growth(before, after, first_new) }
}

// With the wood from `first_new` on as the newest, the leaves and the shoots are the same.
spec fn has_same_growth(before: [Branch], after: [Branch], first_new: Int) -> Bool {
  woods.leafy_length(after, first_new) == woods.leafy_length(before, first_new)
    and (every id in 0..before.size {
      woods.carries_leaves(after, id, first_new) == woods.carries_leaves(before, id, first_new)
    })
    and every bud: Bud {
      length_from(bud, first_new, after) == length_from(bud, first_new, before)
    }
}

proof fn changes_nothing_else(before: [Branch], after: [Branch]) {
  require woods.differs_only_in_blossom(before, after)
  claim is_same_wood(before, after)

  prove every first_new: Int { has_same_growth(before, after, first_new) } by {
    woods.measures_ignore_blossom(before, after, first_new)
    sprouting.lengths_ignore_blossom(before, after, first_new)
  }
}
