// The two flows of a season: light from the leaves to the trunk, and growth back out to the buds.
//
// This follows the extended Borchert-Honda model, from Palubicki and others, "Self-organizing tree
// models for image synthesis" (2009). In each function, `light` has an item for every branch.

import ./form { Form, Percent, Season, Units }
import ./shade { Light, full_light }
import ./wood as woods { Branch, BranchId, BudKind, shoot_thickness }

// The units that a millimetre of leafy shoot gathers in a full season under the open sky.
const leaf_yield = 4

// How hard a dormant bud draws, compared with a tip in the same place. Any bud is weak once its
// branch has lost its leaves.
const strong_bud_draw = 0.9
const weak_bud_draw = 0.02

// How hard the bud just below a cut draws, compared with a tip, if the cut is through a new shoot.
// Thicker wood gives more, and each bud further down gets this part of what the one above got.
const cut_draw = 3.0
const cut_falloff = 0.6

// The most that a tip in the best place can draw, as a multiple of what it takes to wake a bud and
// grow the longest shoot.
const appetite = 4.0

// What a limb carries, in millimetres of leafy shoot. `light` counts each millimetre by how well
// it's lit, in thousandths.
pub data Load { leaves: Size = 0, light: Size = 0 }

// The growth that reaches each of a branch's buds.
pub data Shares { tip: Units, side: Units }

// How hard each side of the fork at a branch's end draws, counting all the buds beyond it.
pub data Draws { tip: F64 = 0.0, side: F64 = 0.0 }

pub spec fn Shares.of(self, kind: BudKind) -> Units {
  match kind {
    :tip => @tip
    :side => @side
  }
}

// Returns the load of the limb that starts at each branch. The first is the whole tree's. The wood
// from `first_new` on grew last season, and counts even if it has been cut.
pub fn gather(wood: [Branch], light: [Light], first_new: BranchId) -> List<Load> {
  proved require woods.is_connected(wood) and woods.has_length(wood)
  proved require light.size == wood.size and woods.total_length(wood) <= woods.most_wood
  claim never panics
  claim result.size == wood.size
  claim every load in result {
    load.leaves <= woods.leafy_length(wood, first_new) <= woods.most_wood
      and load.light <= load.leaves * full_light
  }

  claim every id, load in result {
    (load.leaves > 0) == woods.carries_leaves(wood, id, first_new)
  }

  prove woods.leafy_length(wood, first_new) <= woods.total_length(wood)
  var loads = List.filled(wood.size, Load {})
  for id, branch in reverse wood {
    invariant loads.size == wood.size and is_gathered(loads, wood, id, first_new)
    invariant every other, load in loads {
      if load.leaves > 0 { woods.carries_leaves(wood, other, first_new) }
    }

    // No leaf is counted twice in the loads that have yet to be passed on.
    invariant loads[..id].sum(load => load.leaves) + woods.leafy_length(wood[..id], first_new)
      <= woods.leafy_length(wood, first_new)
    invariant every load in loads {
      load.leaves <= woods.leafy_length(wood, first_new) and load.light <= load.leaves * full_light
    }

    if branch.has_leaves() or id >= first_new {
      loads[id].leaves += branch.length
      loads[id].light += branch.length * light[id]
    }

    if branch.origin is some(bud) {
      proof woods.parent_carries_leaves(wood, id, bud.branch, first_new)
      load = loads[id]
      loads[bud.branch].leaves += load.leaves
      loads[bud.branch].light += load.light
    }
  }

  prove every first in 0..wood.size {
    every id in 0..wood.size {
      if woods.grew_out_of(wood, id, first) { loads[id].leaves <= loads[first].leaves }
    }
  } by {
    limb_bears_load(loads, wood, id, first, first_new)
  }

  loads
}

// Each branch from `first` on counts its own leaves, and has passed its load to its parent.
spec fn is_gathered(loads: [Load], wood: [Branch], first: Int, first_new: Int) -> Bool {
  loads.size == wood.size and every id, branch in wood {
    if id >= first {
      (loads[id].leaves > 0 or not woods.is_leafy(branch, first_new))
        and if branch.origin is some(bud) {
          bud.branch < id and loads[id].leaves <= loads[bud.branch].leaves
        }
    }
  }
}

proof fn limb_bears_load(loads: [Load], wood: [Branch], id: Int, first: Int, first_new: Int) {
  require is_gathered(loads, wood, 0, first_new) and woods.grew_out_of(wood, id, first)
  decreases max(id, 0)
  claim first >= 0 and loads[id].leaves <= loads[first].leaves

  if id != first and wood[id].origin is some(bud) {
    limb_bears_load(loads, wood, bud.branch, first, first_new)
  }
}

// Returns the whole units of growth that the light at the trunk adds to the store.
pub fn harvest(trunk: Load, season: Season, stored: Units) -> Units {
  proved require trunk.light <= woods.most_wood * full_light
  claim never panics
  claim result == 0 or stored + result <= season.sap
  claim is_within_yield(result * full_light, trunk.light, season.sunlight)

  from_light = trunk.light * leaf_yield * season.sunlight / (full_light * 100)
  min(from_light, max(season.sap - stored, 0))
}

// A millimetre of leafy shoot gathers 4 units in full light and a full season, and never more. The
// sunlight is in percent.
pub spec fn is_within_yield(gathered: Int, leafy_length: Int, sunlight: Int) -> Bool {
  gathered * 100 <= leafy_length * 4 * sunlight
}

// Returns the part of what's available that isn't held back. A tree holds back a quarter, so that
// it has a store to regrow from if it's cut hard.
pub fn spendable(available: Units) -> Units { available - available / 4 }

// Returns how much of what's available goes up the trunk.
pub fn outflow(available: Units, trunk: Load, draws: Draws, form: Form) -> Units {
  claim result <= available

  // A tree with no leaves has to sprout or die.
  if trunk.leaves == 0 { return spendable(available) }

  // Without this limit, an old tree's surplus would force its weak buds awake, and leave it none
  // with which to answer a cut.
  wanted = (draws.tip + draws.side) * appetite * F64(form.longest_shoot + form.wake_threshold)
  wanted.to_int_clamped(0, spendable(available))
}

// Sends growth up the trunk, dividing it at each fork, and returns what ends up at each branch.
pub fn share_out(wood: [Branch], draws: [Draws], form: Form, units: Units) -> List<Shares> {
  proved require wood.size > 0 and woods.is_connected(wood) and draws.size == wood.size
  claim never panics except [part_of]
  claim result.size == wood.size
  claim result.sum(shares => shares.tip + shares.side) == units

  var shares = List<Shares>(), in_roots = units
  for id, branch in wood {
    invariant shares.size == id and (id == 0 or in_roots == 0)
    invariant shares.sum(each => each.tip + each.side) + in_roots == units

    // A branch takes over all that was sent to the bud that it grew from.
    inflow = match branch.origin {
      none => replace(edit in_roots, 0)
      some(_) if not branch.is_living() => 0
      some(bud) => match bud.kind {
        :tip => replace(edit shares[bud.branch].tip, 0)
        :side => replace(edit shares[bud.branch].side, 0)
      }
    }

    shares.push(divide(inflow, draws[id], dominance_at(branch, form.dominance)))
  }

  shares
}

// Divides growth at a fork by how hard each side draws, after the leader has held the side back.
fn divide(units: Units, draws: Draws, dominance: F64) -> Shares {
  claim result.tip + result.side == units

  if draws.tip == 0.0 { return Shares { tip: 0, side: units } }
  side_draw = draws.side * (1.0 - dominance)
  part = side_draw / (draws.tip + side_draw)
  side = part_of(units, part)
  Shares { tip: units - side, side }
}

pub fn part_of(units: Units, part: F64) -> Units {
  (F64(units) * part).round().to_int(0, units) else panic("a part is from 0 to 1")
}

// A leader dominates less the further it leans, which is why a limb that's tied flat grows
// more evenly along its length.
fn dominance_at(branch: Branch, dominance: Percent) -> F64 {
  F64(dominance) / 100.0 * branch.direction().y.clamp(0.0, 1.0)
}

// Returns the draws at each branch's fork. The first covers the whole tree.
pub fn find_draws(wood: [Branch], light: [Light], form: Form) -> List<Draws> {
  proved require woods.is_connected(wood) and light.size == wood.size
  claim never panics
  claim result.size == wood.size

  surges = find_surges(wood)
  var draws = List.filled(wood.size, Draws {})
  for id, branch in reverse wood {
    if not branch.is_living() { continue }
    draw = tip_draw(branch, light[id], form)

    // A tip weakens with each season that it rests, so growth goes to a few strong shoots that
    // branch, and not to many thin whips. A seedling's doesn't, or it might never start.
    rested = if woods.is_seedling(wood) { 0 } else { branch.age }
    if branch.has_tip_bud { draws[id].tip = draw / F64(1 + rested) }
    if branch.has_side_bud {
      is_strong = branch.has_leaves() and not branch.is_bud_weak
      usual = if is_strong { strong_bud_draw } else { weak_bud_draw }
      draws[id].side = draw * (usual + surges[id])
    }

    bud = branch.origin else continue
    total = draws[id].tip + draws[id].side
    match bud.kind {
      :tip => draws[bud.branch].tip = total
      :side => draws[bud.branch].side = total
    }
  }

  draws
}

// When a leader is cut, the sap that fed it surges into the buds just below, until a side shoot
// takes over. A cut at the base of a side shoot, or just above one, makes no surge.
fn find_surges(wood: [Branch]) -> List<F64> {
  proved require woods.is_connected(wood)
  claim never panics
  claim result.size == wood.size

  var surges = List.filled(wood.size, 0.0), has_side_shoot = List.filled(wood.size, false)
  for id, branch in reverse wood {
    bud = branch.origin else continue
    match (bud.kind, branch.fate) {
      (:tip, :cut) => surges[bud.branch] = cut_draw * F64(branch.thickness) / F64(shoot_thickness)
      (:tip, :living) if not has_side_shoot[id] => surges[bud.branch] = surges[id] * cut_falloff
      (:side, :living) => has_side_shoot[bud.branch] = true
      else => {}
    }
  }

  surges
}

// A tip draws harder the brighter it is, the nearer the roots, and the more upright.
fn tip_draw(branch: Branch, light: Light, form: Form) -> F64 {
  brightness = F64(light) / F64(full_light)
  nearness = F64(max(form.reach - branch.distance, 0)) / F64(form.reach)
  uprightness = 0.7 + 0.3 * branch.direction().y
  brightness * brightness * nearness.sqrt() * uprightness
}
