// What a tree remembers through a winter, from the end of one season until the next.

import ./revival
import ./tying { Drops }
import ./withering
import ./wood as woods { Branch, BranchId }

// Each season ends by starting a new one, so nothing here outlasts its winter.
pub data Winter {
  // The wood from this id on grew last season, and has had a summer in leaf even if it's now cut.
  first_new: BranchId,
  // The bare wood that last season's shoots have saved, so that a notch needn't search for them.
  revived: Set<BranchId>,
  // Last summer's leafy wood as it stood then, which the winter's first cut or tie saves.
  summer: List<Branch>? = none,
  // How far this winter's ties have lowered each stem.
  drops: Drops = Map(),
  // The wood as the season left it, which is what `revived` was found from. It takes no room.
  autumn: ProofOnly<List<Branch>>,
}

// Returns the winter that follows a season, in which the wood from `first_new` on grew.
pub fn Winter.after(wood: [Branch], first_new: BranchId) -> Winter {
  proved require first_new <= wood.size and revival.has_just_grown(wood, first_new)
  claim never panics
  claim result.fits(wood) and result.first_new == first_new and result.drops.is_empty()

  Winter { first_new, revived: revival.find_revived(wood, first_new), autumn: proof_only(wood) }
}

// Call this before any leaves are moved or cut. A tree that grew nothing last season has no shoot
// whose light could be needed.
pub fn Winter.save_summer(edit self, wood: [Branch]) {
  if @summer is none and @first_new < wood.size {
    @summer = wood.filter(branch => branch.has_leaves())
  }
}

// Whether a living branch's next season will be its fourth bare one running, or a later one.
pub fn Winter.will_shed(self, wood: [Branch], id: BranchId) -> Bool {
  proved require @fits(wood) and woods.is_connected(wood) and id < wood.size
  claim if wood[id].fate is :living { result == withering.is_due(wood, id, @first_new) }

  proof revival.list_still_holds(@revived, @autumn, wood, @first_new)
  revival.is_long_bare(wood[id]) and not @revived.has(id)
}

// What it remembers is about this wood, and nothing since the autumn has put `revived` out of date.
pub spec fn Winter.fits(self, wood: [Branch]) -> Bool {
  revival.lists_revived(@revived, @autumn, @first_new)
    and revival.has_not_grown(@autumn, wood)
    and (every id, _ in @drops { id < wood.size })
    and if @summer is some(leafy) {
      every branch in leafy { branch.id < wood.size }
    }
}
