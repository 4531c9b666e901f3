// What a tree gives up by itself: buds that are shaded or old, and wood that carries no leaves.

import ./form { Form }
import ./shade { Light, full_light }
import ./shoots { can_wake }
import ./wood as woods { Branch, BranchId, Bud, BudKind, Removal }

// How many seasons bare wood has in which to sprout, before it's shed.
pub const grace_seasons = 3

// The two reasons for which a tree keeps what it would otherwise give up this season.
pub data Reprieve {
  // It's a seedling that's still waiting for its first shoot. It may need its dormant bud in order
  // to start, so that doesn't die of age.
  has_waited: Bool,
  // It's about to regrow from a cut, so it sheds nothing if that would take its last buds.
  is_regrowing: Bool,
}

// Whether a tree of this age has lived through a season, and has yet to grow its first shoot.
pub fn is_waiting_seedling(wood: [Branch], age: Size) -> Bool {
  woods.is_seedling(wood) and age > 0
}

// Returns the branches that were shed, and all the buds that died. For each branch, `leaves` is
// what its limb carries, and `light` is what reaches its end. Only the claims read `first_new`,
// which says where last season's wood starts.
pub fn wither(
  edit wood: [Branch],
  leaves: [Size],
  light: [Light],
  form: Form,
  reprieve: Reprieve,
  first_new: BranchId,
) -> Removal {
  proved require woods.is_connected(wood) and is_bare_outward(wood)
  proved require leaves.size == wood.size and light.size == wood.size
  proved require every id, length in leaves {
    (length > 0) == woods.carries_leaves(wood, id, first_new)
  }

  proved require every branch in wood { branch.bare_seasons < Size.largest() }
  claim never panics
  claim woods.is_connected(wood) and woods.endures(old wood, wood)
  claim every branch in wood { is_as_bare_as_parent(branch, wood) }
  claim every branch in wood { branch.bare_seasons == 0 or not branch.has_leaves() }
  claim sheds_by_rule(old wood, wood, first_new, form, reprieve.is_regrowing)
  claim woods.lists_lost_branches(result.branches, old wood, wood)
  claim woods.lists_lost_buds(result.buds, old wood, wood)
  claim every bud in result.buds { not woods.bears(wood, bud) }
  claim every id, was in old wood {
    if was.has_leaves() { wood[id].fate is :living }
  }

  claim every bud: Bud {
    woods.bears(wood, bud)
      == (woods.bears(old wood, bud)
        and woods.is_standing(wood, bud.branch)
        and not is_doomed(
          (old wood)[bud.branch],
          bud.kind,
          light[bud.branch],
          form,
          reprieve.has_waited,
        ))
  }

  claim every id, was in old wood {
    now = wood[id]
    identical(now, Branch {
      ..was,
      fate: now.fate,
      bare_seasons: now.bare_seasons,
      has_tip_bud: now.has_tip_bud,
      has_side_bud: now.has_side_bud,
      has_blossom: was.has_blossom and now.fate == was.fate,
      is_notched: was.is_notched and now.fate == was.fate and now.has_side_bud == was.has_side_bud,
    })
  }

  // Only shedding can take a bud that could wake, and it leaves one to a tree that's regrowing.
  claim every id, was in old wood {
    is_kept = has_bud_to_wake(was, form) or (reprieve.has_waited and can_wake(was, form))
    can_wake(wood[id], form) == (is_kept and wood[id].fate is :living)
  }

  claim if reprieve.is_regrowing and (old wood).any(branch => has_bud_to_wake(branch, form)) {
    keeps_a_bud(old wood, wood, form)
  }

  prove every id, branch in wood {
    if branch.has_leaves() {
      woods.grew_out_of(wood, id, id) and woods.carries_leaves(wood, id, first_new)
    }
  }

  count_bare_seasons(edit wood, leaves, first_new)
  is_spared = reprieve.is_regrowing and would_lose_last_buds(wood, form)
  var removal = woods.remove(edit wood, :shed, branch => is_overdue(branch) and not is_spared)
  prove every id in 0..wood.size {
    if woods.is_standing(old wood, id) {
      (wood[id].fate is :shed) == (is_due(old wood, id, first_new) and not is_spared)
    }
  }

  removal.buds.append(kill_buds(edit wood, light, form, reprieve.has_waited))
  removal
}

fn kill_buds(edit wood: [Branch], light: [Light], form: Form, has_waited: Bool) -> List<Bud> {
  proved require light.size == wood.size
  claim never panics
  claim woods.lists_lost_buds(result, old wood, wood)
  claim every id, was in old wood {
    identical(wood[id], without_doomed_buds(was, light[id], form, has_waited))
  }

  var died = List<Bud>()
  for id, edit branch in wood {
    invariant every other, was in old wood {
      identical(
        wood[other],
        if other < id { without_doomed_buds(was, light[other], form, has_waited) } else { was },
      )
    }

    if branch.has_bud(:tip) and is_too_dark(light[id], form) {
      branch.use_up(:tip)
      died.push(Bud { branch: id, kind: :tip })
    }

    // A dormant bud survives any shade, so that a tree can regrow from its trunk.
    if branch.has_bud(:side) and is_bud_dying(branch, form, has_waited) {
      branch.use_up(:side)
      died.push(Bud { branch: id, kind: :side })
    }
  }

  died
}

fn count_bare_seasons(edit wood: [Branch], leaves: [Size], first_new: BranchId) {
  proved require woods.is_connected(wood) and is_bare_outward(wood) and leaves.size == wood.size
  proved require every id, length in leaves {
    (length > 0) == woods.carries_leaves(wood, id, first_new)
  }

  proved require every branch in wood { branch.bare_seasons < Size.largest() }
  claim never panics
  claim every id, was in old wood {
    identical(wood[id], Branch { ..was, bare_seasons: wood[id].bare_seasons })
      and wood[id].bare_seasons
        == if was.fate is :living {
          next_bare_seasons(old wood, id, first_new)
        } else {
          was.bare_seasons
        }
  }

  claim every branch in wood { is_as_bare_as_parent(branch, wood) }

  prove every id, branch in wood {
    if branch.fate is :living and branch.origin is some(bud) {
      next_bare_seasons(wood, id, first_new) >= next_bare_seasons(wood, bud.branch, first_new)
    }
  } by {
    if branch.origin is some(bud) { woods.parent_carries_leaves(wood, id, bud.branch, first_new) }
  }

  for id, edit branch in wood {
    if not branch.is_living() { continue }
    branch.bare_seasons = if leaves[id] == 0 { branch.bare_seasons + 1 } else { 0 }
  }
}

fn is_overdue(branch: Branch) -> Bool { branch.bare_seasons > grace_seasons }

// Whether there are dormant buds that could wake this season, and all are on wood that's overdue.
fn would_lose_last_buds(wood: [Branch], form: Form) -> Bool {
  claim result
    == (wood.any(branch => has_bud_to_wake(branch, form)) and every branch in wood {
      if has_bud_to_wake(branch, form) { is_long_enough_to_shed(branch.bare_seasons) }
    })

  var has_buds = false
  for branch in wood {
    if not can_wake(branch, form) or is_bud_too_old(branch, form) { continue }
    if not is_overdue(branch) { return false }
    has_buds = true
  }

  has_buds
}

fn is_too_dark(light: Light, form: Form) -> Bool { light * 100 < form.least_light * full_light }

// Whether a branch's dormant bud dies of age in the coming season.
pub fn is_bud_dying(branch: Branch, form: Form, has_waited: Bool) -> Bool {
  is_bud_too_old(branch, form) and not has_waited
}

fn is_bud_too_old(branch: Branch, form: Form) -> Bool {
  form.bud_life is some(life) and branch.age >= life
}

// A branch has been bare for at least as long as its parent, unless it's new. So wood is never shed
// early for being on a limb that's due.
pub spec fn is_bare_outward(wood: [Branch]) -> Bool {
  every branch in wood { branch.age == 0 or is_as_bare_as_parent(branch, wood) }
}

pub spec fn is_as_bare_as_parent(branch: Branch, wood: [Branch]) -> Bool {
  if branch.fate is :living and branch.origin is some(bud) {
    bud.branch < wood.size and branch.bare_seasons >= wood[bud.branch].bare_seasons
  }
}

// A branch is shed just if this is its fourth bare season running, or a later one. A tree that's
// regrowing sheds nothing if its last buds are on such wood.
pub spec fn sheds_by_rule(
  before: [Branch],
  after: [Branch],
  first_new: Int,
  form: Form,
  is_regrowing: Bool,
) -> Bool {
  is_spared = is_regrowing and needs_bare_wood(before, first_new, form)
  after.size >= before.size and every id, was in before {
    if was.fate is :living {
      after[id].bare_seasons == next_bare_seasons(before, id, first_new)
        and if is_due(before, id, first_new) and not is_spared {
          after[id].fate is :shed
        } else {
          after[id].fate is :living
        }
    }
  }
}

spec fn next_bare_seasons(wood: [Branch], id: Int, first_new: Int) -> Int {
  branch = wood.get(id) else return 0
  if woods.carries_leaves(wood, id, first_new) { 0 } else { branch.bare_seasons + 1 }
}

// Wood is shed in its fourth bare season running.
spec fn is_long_enough_to_shed(bare_seasons: Int) -> Bool { bare_seasons >= 4 }

// Whether one more bare season would be enough to shed it.
pub spec fn is_out_of_grace(branch: Branch) -> Bool {
  is_long_enough_to_shed(branch.bare_seasons + 1)
}

pub spec fn is_due(wood: [Branch], id: Int, first_new: Int) -> Bool {
  is_long_enough_to_shed(next_bare_seasons(wood, id, first_new))
}

spec fn needs_bare_wood(wood: [Branch], first_new: Int, form: Form) -> Bool {
  wood.any(branch => has_bud_to_wake(branch, form)) and every id, branch in wood {
    if has_bud_to_wake(branch, form) { is_due(wood, id, first_new) }
  }
}

// Whether it has a dormant bud within reach that isn't dying of age.
pub spec fn has_bud_to_wake(branch: Branch, form: Form) -> Bool {
  branch.fate is :living
    and branch.has_side_bud
    and branch.distance < form.reach
    and not has_outlived_bud(branch, form)
}

// Some bud that could wake is on wood that wasn't shed.
pub spec fn keeps_a_bud(before: [Branch], after: [Branch], form: Form) -> Bool {
  after.size >= before.size
    and any id, was in before { has_bud_to_wake(was, form) and after[id].fate is :living }
}

// Each bud that could wake either did or was shed.
pub spec fn leaves_no_bud_asleep(
  woke: [Bud],
  before: [Branch],
  after: [Branch],
  form: Form,
) -> Bool {
  after.size >= before.size and every id, was in before {
    if has_bud_to_wake(was, form) and after[id].fate is :living {
      woke.has(Bud { branch: id, kind: :side })
    }
  }
}

// Whether a branch has reached the age at which dormant buds die.
pub spec fn has_outlived_bud(branch: Branch, form: Form) -> Bool {
  form.bud_life is some(life) and branch.age >= life
}

// A tip dies only of shade. A dormant bud dies only of age, and not on a waiting seedling. The
// light is in thousandths.
pub spec fn is_doomed(
  branch: Branch,
  kind: BudKind,
  light: Int,
  form: Form,
  has_waited: Bool,
) -> Bool {
  match kind {
    :tip => light < form.least_light * 10
    :side => has_outlived_bud(branch, form) and not has_waited
  }
}

spec fn without_doomed_buds(branch: Branch, light: Int, form: Form, has_waited: Bool) -> Branch {
  if branch.fate is not :living { return branch }
  loses_tip = branch.has_tip_bud and is_doomed(branch, :tip, light, form, has_waited)
  loses_side = branch.has_side_bud and is_doomed(branch, :side, light, form, has_waited)
  Branch {
    ..branch,
    has_tip_bud: branch.has_tip_bud and not loses_tip,
    has_side_bud: branch.has_side_bud and not loses_side,
    is_notched: branch.is_notched and not loses_side,
  }
}

// A season takes the blossoms off before it sheds. The prover applies this lemma by itself.
pub proof fn shedding_ignores_blossom(
  before: [Branch],
  thinned: [Branch],
  after: [Branch],
  first_new: Int,
  form: Form,
  is_regrowing: Bool,
) {
  require woods.differs_only_in_blossom(before, thinned)
  require sheds_by_rule(thinned, after, first_new, form, is_regrowing)

  about woods.differs_only_in_blossom(before, thinned),
    sheds_by_rule(thinned, after, first_new, form, is_regrowing)
  claim sheds_by_rule(before, after, first_new, form, is_regrowing)

  prove every id in 0..before.size {
    next_bare_seasons(thinned, id, first_new) == next_bare_seasons(before, id, first_new)
      and has_bud_to_wake(thinned[id], form) == has_bud_to_wake(before[id], form)
  }
}
