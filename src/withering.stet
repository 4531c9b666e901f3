// What a tree gives up by itself: buds that are shaded or old, and wood that carries no leaves.

import ./form { Form }
import ./shade { Light, full_light }
import ./shoots { can_wake }
import ./wood as woods { Branch, Bud, BudKind, Removal }

// How many seasons bare wood has in which to sprout, before it's shed.
const grace_seasons = 3

// Returns the branches that were shed, and all the buds that died. For each branch, `leaves` is
// what its limb carries, and `light` is what reaches its end. A tree that's about to regrow sheds
// nothing if that would take the last buds that it could regrow from.
pub fn wither(
  edit wood: [Branch],
  leaves: [Size],
  light: [Light],
  form: Form,
  is_regrowing: Bool = false,
) -> Removal {
  proved require woods.is_connected(wood)
  claim woods.is_connected(wood) and woods.endures(old wood, wood)
  claim every id, was in old wood {
    (was.has_tip_bud or not wood[id].has_tip_bud)
      and (was.has_side_bud or not wood[id].has_side_bud)
  }

  for id, edit branch in wood {
    if not branch.is_living() { continue }
    branch.bare_seasons = if leaves[id] == 0 { branch.bare_seasons + 1 } else { 0 }
  }

  is_spared = is_regrowing and would_lose_last_buds(wood, form)
  var removal = woods.remove(edit wood, :shed, branch => is_overdue(branch) and not is_spared)
  for id, edit branch in wood {
    for kind in BudKind.all {
      if branch.has_bud(kind) and bud_dies(branch, kind, light[id], form) {
        branch.use_up(kind)
        removal.buds.push(Bud { branch: id, kind })
      }
    }
  }

  removal
}

fn is_overdue(branch: Branch) -> Bool { branch.bare_seasons > grace_seasons }

// Whether there are dormant buds that could wake this season, and all are on wood that's overdue.
fn would_lose_last_buds(wood: [Branch], form: Form) -> Bool {
  var has_buds = false
  for branch in wood {
    if not can_wake(branch, form) or is_bud_too_old(branch, form) { continue }
    if not is_overdue(branch) { return false }
    has_buds = true
  }

  has_buds
}

// A dormant bud survives any shade, so that a tree can regrow from its trunk.
fn bud_dies(branch: Branch, kind: BudKind, light: Light, form: Form) -> Bool {
  match kind {
    :tip => light * 100 < form.least_light * full_light
    :side => is_bud_too_old(branch, form)
  }
}

fn is_bud_too_old(branch: Branch, form: Form) -> Bool {
  form.bud_life is some(life) and branch.age >= life
}
