// How a tie swings a limb, and how one that lowers it slows its leader.
//
// Flat wood draws less sap, but a strong leader is sent far more than it can use, and wouldn't
// notice. So a tree counts how far each stem has been lowered, and cuts that leader's share.

import ./form { Form }
import ./sap { Shares }
import ./shoots as sprouting { Shoot, full_shoot }
import ./turning { Swing }
import ./wood as woods { Branch, BranchId, Bud }

// In degrees. It takes this much to slow a leader.
const least_drop = 30.0

// The degrees by which this winter's ties have lowered each stem, less those by which they've
// raised it. A stem goes by the branch at its end, which bears its leader.
pub type Drops = Map<BranchId, F64>

// Whether a swing would take any of the limb with these ids under the ground.
pub fn would_bury(wood: [Branch], limb: [BranchId], swing: Swing) -> Bool {
  proved require every id in limb { id < wood.size }

  limb.any(id => swing.move(wood[id].end).y < 0.0)
}

// Swings the limb that starts at `first`, and has these ids, in order. Its start stays where it is.
pub fn swing_limb(edit wood: [Branch], first: BranchId, limb: [BranchId], swing: Swing) {
  proved require woods.is_rising(limb) and every id in limb { id < wood.size }
  claim never panics
  claim every id, was in old wood {
    identical(wood[id], if limb.has(id) { swung(was, id == first, swing) } else { was })
  }

  for at, id in limb {
    invariant every other, was in old wood {
      identical(
        wood[other],
        if limb[..at].has(other) { swung(was, other == first, swing) } else { was },
      )
    }

    edit branch = wood[id]
    if id != first { branch.start = swing.move(branch.start) }
    branch.end = swing.move(branch.end)
    branch.facing = swing.turn(branch.facing)
  }
}

// How steeply a branch rises, to the nearest degree. One that droops counts as level.
pub fn rise(branch: Branch) -> F64 { max(branch.slope(), 0.0) }

// Returns the last branch in the chain of tips from `first`, whose limb has these ids, in order.
pub fn end_of_stem(wood: [Branch], first: BranchId, limb: [BranchId]) -> BranchId {
  proved require first < wood.size and every id in limb { id < wood.size }
  claim never panics
  claim result < wood.size

  var last = first
  for id in limb {
    if wood[id].origin == Bud { branch: last, kind: :tip } { last = id }
  }

  last
}

// Leaves each leader that was lowered with half of the share that it could have used, and passes
// the rest to the dormant bud beside it.
pub fn slow_leaders(edit shares: [Shares], wood: [Branch], drops: Drops, form: Form) {
  proved require shares.size == wood.size and every id, _ in drops { id < wood.size }
  proved require shares.sum(each => each.tip + each.side) <= 1_000_000_000
  claim never panics
  claim shares.sum(each => each.tip + each.side) == (old shares).sum(each => each.tip + each.side)
  claim every id, was in old shares {
    if is_slowed(drops, id) {
      is_halved(shares[id], was, wood[id], form)
    } else {
      shares[id] == was
    }
  }

  for id, drop in drops {
    invariant shares.sum(each => each.tip + each.side)
      == (old shares).sum(each => each.tip + each.side)
    invariant every other, was in old shares {
      if is_slowed(drops, other) and not _rest.has(other) {
        is_halved(shares[other], was, wood[other], form)
      } else {
        shares[other] == was
      }
    }

    if drop >= least_drop {
      Shares { tip, side } = shares[id]
      kept = sprouting.usable(wood[id], tip, form) / 2
      shares[id] = Shares { tip: kept, side: side + tip - kept }
    }
  }
}

spec fn swung(branch: Branch, is_first: Bool, swing: Swing) -> Branch {
  Branch {
    ..branch,
    start: if is_first { branch.start } else { swing.move(branch.start) },
    end: swing.move(branch.end),
    facing: swing.turn(branch.facing),
  }
}

// All of the limb that starts at `first` has made the same swing.
pub spec fn is_swung(before: [Branch], after: [Branch], first: Int, swing: Swing) -> Bool {
  after.size == before.size and every id, was in before {
    if woods.is_in_limb(before, id, first) {
      identical(after[id].end, swing.move(was.end))
        and identical(after[id].facing, swing.turn(was.facing))
    }
  }
}

pub spec fn hits_ground(wood: [Branch], first: Int, swing: Swing) -> Bool {
  any id, branch in wood {
    woods.is_in_limb(wood, id, first) and swing.move(branch.end).y < 0.0
  }
}

spec fn is_halved(now: Shares, was: Shares, branch: Branch, form: Form) -> Bool {
  now.tip == min(was.tip, full_shoot(branch.distance, form)) / 2
    and now.tip + now.side == was.tip + was.side
}

spec fn is_slowed(drops: Drops, id: BranchId) -> Bool {
  drops.get(id) is some(drop) and drop >= 30.0
}

// No leader that was lowered grows over half of a full shoot.
pub spec fn holds_back(shoots: [Shoot], wood: [Branch], drops: Drops, form: Form) -> Bool {
  every shoot in shoots {
    if shoot.bud.kind is :tip and is_slowed(drops, shoot.bud.branch) {
      wood.get(shoot.bud.branch) is some(branch)
        and shoot.length * 2 <= full_shoot(branch.distance, form)
    }
  }
}
