// The leaves on a tree's wood, and the shade that they cast.

import ./form { Form }
import ./shade as shading { Leaves, Light, Shade }
import ./wood as woods { Branch }

// The grid's cells are two bud spacings wide, or wider if it would take over 64 of them to span the
// plant's reach.
pub fn cast_shade(wood: [Branch], form: Form) -> Shade {
  Shade.cast(find_leaves(wood, form), max(2.0 * F64(form.bud_spacing), F64(form.reach) / 64.0))
}

// Gives each new shoot that was cut the light that it had in summer, when all the leaves were on.
pub fn light_cut_shoots(edit light: [Light], wood: [Branch], summer: [Branch], form: Form) {
  proved require light.size == wood.size and every branch in summer { branch.id < wood.size }
  claim never panics except [shading.coordinate_of]
  claim every id, branch in wood {
    if branch.fate is :living { light[id] == (old light)[id] }
  }

  cut_shoots = summer.filter(branch => branch.age == 0 and not wood[branch.id].is_living())
  if cut_shoots.is_empty() { return }

  shade = cast_shade(summer, form)
  for branch in cut_shoots { light[branch.id] = shade.light_at(branch.end) }
}

pub fn find_leaves(wood: [Branch], form: Form) -> List<Leaves> {
  claim never panics
  claim identical(
    result,
    wood.filter(branch => branch.has_leaves()).map(branch => leaves_on(branch, form)),
  )

  var found = List<Leaves>()
  for branch in wood {
    if branch.has_leaves() { found.push(leaves_on(branch, form)) }
  }

  found
}

// Leaves make a strip along their branch that's two bud spacings wide.
fn leaves_on(branch: Branch, form: Form) -> Leaves {
  Leaves { at: branch.end, area: 2.0 * F64(branch.length) * F64(form.bud_spacing) }
}

pub proof fn leaves_ignore_blossom(before: [Branch], after: [Branch], form: Form) {
  require woods.differs_only_in_blossom(before, after)
  decreases before.size
  claim identical(find_leaves(after, form), find_leaves(before, form))

  if before.size > 0 {
    last = before.size - 1
    leaves_ignore_blossom(before[..last], after[..last], form)
  }
}
