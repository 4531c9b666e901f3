// How a tie that lowers a limb slows its leader.
//
// Flat wood draws less sap, but a strong leader is sent far more than it can use, and wouldn't
// notice. So a tree counts how far each stem has been lowered, and cuts that leader's share.

import ./form { Form }
import ./sap { Shares }
import ./shoots as sprouting { Shoot }
import ./wood { Branch, BranchId, Bud }

// In degrees. It takes this much to slow a leader.
const least_drop = 30.0

// The degrees by which this winter's ties have lowered each stem, less those by which they've
// raised it. A stem goes by the branch at its end, which bears its leader.
pub type Drops = Map<BranchId, F64>

// How steeply a branch rises, to the nearest degree. One that droops counts as level.
pub fn rise(branch: Branch) -> F64 { max(branch.slope(), 0.0) }

// Returns the last branch in the chain of tips from `first`, whose limb has these ids, in order.
pub fn end_of_stem(wood: [Branch], first: BranchId, limb: [BranchId]) -> BranchId {
  proved require first < wood.size and every id in limb { id < wood.size }
  claim never panics
  claim result < wood.size

  var last = first
  for id in limb {
    if wood[id].origin == Bud { branch: last, kind: :tip } { last = id }
  }

  last
}

// Leaves each leader that was lowered with half of the share that it could have used, and passes
// the rest to the dormant bud beside it.
pub fn slow_leaders(edit shares: [Shares], wood: [Branch], drops: Drops, form: Form) {
  proved require shares.size == wood.size and every id, _ in drops { id < wood.size }
  proved require shares.sum(each => each.tip + each.side) <= 1_000_000_000
  claim never panics
  claim shares.sum(each => each.tip + each.side) == (old shares).sum(each => each.tip + each.side)
  claim every id, was in old shares {
    if is_slowed(drops, id) {
      is_halved(shares[id], was, wood[id], form)
    } else {
      shares[id] == was
    }
  }

  for id, drop in drops {
    invariant shares.sum(each => each.tip + each.side)
      == (old shares).sum(each => each.tip + each.side)
    invariant every other, was in old shares {
      if is_slowed(drops, other) and not _rest.has(other) {
        is_halved(shares[other], was, wood[other], form)
      } else {
        shares[other] == was
      }
    }

    if drop >= least_drop {
      Shares { tip, side } = shares[id]
      kept = sprouting.usable(wood[id], tip, form) / 2
      shares[id] = Shares { tip: kept, side: side + tip - kept }
    }
  }
}

spec fn is_halved(now: Shares, was: Shares, branch: Branch, form: Form) -> Bool {
  now.tip == min(was.tip, full_shoot(branch, form)) / 2 and now.tip + now.side == was.tip + was.side
}

spec fn is_slowed(drops: Drops, id: BranchId) -> Bool {
  drops.get(id) is some(drop) and drop >= 30.0
}

// No leader that was lowered grows over half of a full shoot.
pub spec fn holds_back(shoots: [Shoot], wood: [Branch], drops: Drops, form: Form) -> Bool {
  every shoot in shoots {
    if shoot.bud.kind is :tip and is_slowed(drops, shoot.bud.branch) {
      wood.get(shoot.bud.branch) is some(branch) and shoot.length * 2 <= full_shoot(branch, form)
    }
  }
}

spec fn full_shoot(branch: Branch, form: Form) -> Int {
  min(form.longest_shoot, max(form.reach - branch.distance, 0))
}
