// Which wood is due to be shed next season, so that a notch can ask without searching the tree.
//
// Wood that has long been bare is shed unless a new shoot has grown from it, and that counts even
// if it's then cut. So the wood that a season revives is listed as it ends, and lasts the winter.

import ./withering { grace_seasons, is_as_bare_as_parent, is_out_of_grace }
import ./wood as woods { Branch, BranchId, grew_out_of }

// Returns the long bare wood that carries this season's shoots, which are the wood from `first_new`
// on. It takes time by those shoots, and not by the whole tree.
pub fn find_revived(wood: [Branch], first_new: BranchId) -> Set<BranchId> {
  proved require first_new <= wood.size and has_just_grown(wood, first_new)
  claim never panics
  claim lists_revived(result, wood, first_new)

  var revived = Set<BranchId>()
  for new in first_new..wood.size {
    // The walk stops at wood that's already listed, since all that it would add below is too.
    var last = new
    while wood[last].origin is some(bud)
        and is_long_bare(wood[bud.branch])
        and not revived.has(bud.branch) {
      invariant 0 <= last < wood.size and grew_out_of(wood, new, last)
      invariant every id in revived { carries_new_wood(wood, id, first_new) }
      invariant every id, branch in wood {
        if (first_new <= id <= new or revived.has(id)) and id != last {
          has_revived_parent(branch, wood, revived)
        }
      }

      proof grew_out_of_parent(wood, new, last, bud.branch)
      revived.add(bud.branch)
      last = bud.branch
    }
  }

  prove every first in 0..wood.size {
    every id in 0..wood.size {
      if is_out_of_grace(wood[first])
          and grew_out_of(wood, id, first)
          and woods.is_leafy(wood[id], first_new) {
        revived.has(first)
      }
    }
  } by {
    revival_runs_down(wood, id, first, first_new, revived)
  }

  revived
}

pub fn is_long_bare(branch: Branch) -> Bool { branch.bare_seasons >= grace_seasons }

// Of the living wood that has been bare for three seasons, just these branches will count as
// carrying leaves in the next.
pub spec fn lists_revived(revived: Set<BranchId>, wood: [Branch], first_new: Int) -> Bool {
  (every id in revived { carries_new_wood(wood, id, first_new) }) and every id, branch in wood {
    if branch.fate is :living and is_out_of_grace(branch) {
      revived.has(id) or not woods.carries_leaves(wood, id, first_new)
    }
  }
}

spec fn carries_new_wood(wood: [Branch], first: Int, first_new: Int) -> Bool {
  any id, _ in wood { id >= first_new and grew_out_of(wood, id, first) }
}

// How the wood stands as a season ends. On bare wood, only a new shoot can be in leaf.
pub spec fn has_just_grown(wood: [Branch], first_new: Int) -> Bool {
  woods.is_connected(wood) and every id, branch in wood {
    if id < first_new {
      is_as_bare_as_parent(branch, wood) and (branch.bare_seasons == 0 or not branch.has_leaves())
    } else {
      branch.fate is :living and branch.bare_seasons == 0
    }
  }
}

// Wood may have been moved or removed, but it has gained no leaves and no season has passed.
pub spec fn has_not_grown(before: [Branch], after: [Branch]) -> Bool {
  after.size == before.size and every id, was in before {
    now = after[id]
    now.id == was.id
      and now.origin == was.origin
      and now.age == was.age
      and now.bare_seasons == was.bare_seasons
      and now.has_tip_bud == was.has_tip_bud
      and (was.fate is :living or now.fate is not :living)
  }
}

spec fn has_revived_parent(branch: Branch, wood: [Branch], revived: Set<BranchId>) -> Bool {
  if branch.origin is some(bud) and wood.get(bud.branch) is some(parent) {
    not is_out_of_grace(parent) or revived.has(bud.branch)
  }
}

proof fn grew_out_of_parent(wood: [Branch], id: Int, child: Int, parent: Int) {
  require woods.is_connected(wood) and 0 <= child < wood.size
  require wood[child].origin is some(bud) and bud.branch == parent
  claim if grew_out_of(wood, id, child) { grew_out_of(wood, id, parent) }
}

// The old wood beyond a branch that has long been bare is just as bare, so the walk down from a new
// shoot doesn't stop short of that branch.
proof fn revival_runs_down(
  wood: [Branch],
  id: Int,
  first: Int,
  first_new: Int,
  revived: Set<BranchId>,
) {
  require has_just_grown(wood, first_new) and every other, branch in wood {
    if other >= first_new or revived.has(other) { has_revived_parent(branch, wood, revived) }
  }

  require 0 <= first < wood.size and 0 <= id < wood.size
  decreases id
  claim if grew_out_of(wood, id, first)
      and wood[id].fate is :living
      and is_out_of_grace(wood[first]) {
    (id >= first_new or is_out_of_grace(wood[id]))
      and if id >= first_new or revived.has(id) { revived.has(first) }
  }

  if id != first and wood[id].origin is some(bud) {
    revival_runs_down(wood, bud.branch, first, first_new, revived)
  }
}

// Nothing between two seasons adds leaves, or stops new wood from counting as in leaf.
pub proof fn list_still_holds(
  revived: Set<BranchId>,
  before: [Branch],
  after: [Branch],
  first_new: Int,
) {
  require lists_revived(revived, before, first_new)
  require has_not_grown(before, after)
  claim lists_revived(revived, after, first_new)

  prove every id: Int {
    every first: Int {
      grew_out_of(after, id, first) == grew_out_of(before, id, first)
    }
  }
}
