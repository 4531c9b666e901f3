// What shears do to the wood.

import ./form { Form }
import ./turning { turned }
import ./wood as woods { Branch, Removal, endures, is_connected }

// Removes each living branch that's chosen, with all that grows from it.
//
// Where a side shoot is cut off at its base, the wound forms a new bud, further round the stem.
// Without those, a hedge or a pollard would run out of buds.
pub fn cut(edit wood: [Branch], form: Form, is_chosen: pure fn(Branch) -> Bool) -> Removal {
  proved require is_connected(wood)
  claim is_connected(wood) and endures(old wood, wood)
  claim woods.standing_length(wood) + woods.length_of(result.branches, wood)
    == woods.standing_length(old wood)
  claim every id, was in old wood {
    falls = was.fate is :living
      and (is_chosen(was) or (was.origin is some(bud) and wood[bud.branch].fate is not :living))
    differs_only_in_bud(wood[id], if falls { Branch { ..was, fate: :cut } } else { was })
  }

  removal = woods.remove(edit wood, :cut, is_chosen)
  for id in removal.branches {
    bud = wood[id].origin else continue
    edit stub = wood[bud.branch]
    if bud.kind is :side and stub.is_living() {
      stub.has_side_bud = true
      stub.is_bud_weak = true
      stub.facing = turned(stub.facing, stub.direction(), form.bud_turn.to_radians())
    }
  }

  removal
}

pub spec fn differs_only_in_bud(now: Branch, was: Branch) -> Bool {
  identical(now, Branch {
    ..was,
    has_side_bud: now.has_side_bud,
    is_bud_weak: now.is_bud_weak,
    facing: now.facing,
  })
}
