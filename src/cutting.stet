// What shears do to the wood.

import ./form { Form }
import ./turning { turned }
import ./wood as woods { Branch, Bud, Removal, endures, is_connected }

// Removes each living branch that's chosen, with all that grows from it.
//
// A wound that has neither a dormant bud nor a living side shoot forms a new bud, further round the
// stem. Without those, a hedge, a pollard or an old stump would run out of buds.
pub fn cut(edit wood: [Branch], form: Form, is_chosen: pure fn(Branch) -> Bool) -> Removal {
  proved require is_connected(wood) and woods.has_one_shoot_per_bud(wood)
  claim never panics
  claim is_connected(wood) and endures(old wood, wood)
  claim woods.total_length(wood) == woods.total_length(old wood)
  claim woods.standing_length(wood) + woods.length_of(result.branches, wood)
    == woods.standing_length(old wood)
  claim woods.lists_lost_branches(result.branches, old wood, wood)
  claim woods.lists_lost_buds(result.buds, old wood, wood)
  claim woods.lists_lost_blossoms(result.blossoms, old wood, wood)
  claim every id, was in old wood {
    falls = was.fate is :living
      and (is_chosen(was) or (was.origin is some(bud) and wood[bud.branch].fate is not :living))
    is_left_by_cut(wood[id], was, falls, needs_bud(old wood, wood, id))
  }

  removal = woods.remove(edit wood, :cut, is_chosen)

  // Finding the forks takes as long as the cut, so it's only done if a wound could be at one.
  could_be_forked = removal.branches.any(id => {
    bud = wood[id].origin else return false
    bud.kind is :tip and wood[bud.branch].is_living() and not wood[bud.branch].has_side_bud
  })

  is_forked = if could_be_forked { find_forks(wood) } else { List.filled(wood.size, false) }
  prove every id in removal.branches {
    if wood[id].origin is some(bud)
        and wood[bud.branch].is_living()
        and not wood[bud.branch].has_side_bud {
      is_forked[bud.branch] == has_side_shoot(wood, bud.branch)
    }
  }

  spec felled = wood
  for at, id in removal.branches {
    invariant wood.size == felled.size and every other, was in felled {
      is_left_by_cut(
        wood[other],
        was,
        false,
        was.fate is :living
          and not was.has_side_bud
          and not is_forked[other]
          and any each in removal.branches[..at] { felled[each].origin?.branch == other },
      )
    }

    bud = wood[id].origin else continue
    edit stub = wood[bud.branch]
    if stub.is_living() and not stub.has_side_bud and not is_forked[bud.branch] {
      stub.has_side_bud = true
      stub.is_bud_weak = true
      stub.facing = turned(stub.facing, stub.direction(), form.bud_turn.to_radians())
    }
  }

  removal
}

// Returns whether each branch has a living side shoot.
fn find_forks(wood: [Branch]) -> List<Bool> {
  proved require is_connected(wood)
  claim never panics
  claim result.size == wood.size
    and every id in 0..wood.size { result[id] == has_side_shoot(wood, id) }

  var is_forked = List.filled(wood.size, false)
  for branch in wood {
    bud = branch.origin else continue
    if bud.kind is :side and branch.is_living() { is_forked[bud.branch] = true }
  }

  is_forked
}

// Whether a branch is still living and has lost wood that grew from it, and that leaves it with
// neither a dormant bud nor a living side shoot.
pub spec fn needs_bud(before: [Branch], after: [Branch], id: Int) -> Bool {
  woods.is_standing(after, id)
    and before.get(id) is some(stub)
    and not stub.has_side_bud
    and not has_side_shoot(after, id)
    and any other, was in before {
      was.fate is :living and not woods.is_standing(after, other) and was.origin?.branch == id
    }
}

// Each living branch that wood was cut from has a dormant bud or a living side shoot.
pub spec fn leaves_no_blind_wound(before: [Branch], after: [Branch]) -> Bool {
  after.size >= before.size and every id, was in before {
    if was.fate is :living and after[id].fate is :cut and was.origin is some(bud) {
      not woods.is_standing(after, bud.branch)
        or woods.bears(after, Bud { branch: bud.branch, kind: :side })
        or has_side_shoot(after, bud.branch)
    }
  }
}

pub spec fn has_side_shoot(wood: [Branch], id: Int) -> Bool {
  any branch in wood {
    branch.fate is :living and branch.origin is some(bud) and bud.branch == id and bud.kind is :side
  }
}

// A branch that falls is marked as cut and loses any blossom or notch, one that heals has a new
// weak bud, and any other is as it was.
pub spec fn is_left_by_cut(now: Branch, was: Branch, falls: Bool, heals: Bool) -> Bool {
  if falls {
    identical(now, Branch { ..was, fate: :cut, has_blossom: false, is_notched: false })
  } else if heals {
    identical(now, Branch { ..was, has_side_bud: true, is_bud_weak: true, facing: now.facing })
  } else {
    identical(now, was)
  }
}
