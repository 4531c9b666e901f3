// How a tree makes up for wood that was cut.
//
// The usual flow of sap follows what the buds draw, and old buds draw next to nothing, however much
// was cut. So the tree counts its loss, and spends its store directly on the buds by the wounds.

import ./form { Form, Units }
import ./sap
import ./shoots as sprouting { Shoot, cost }
import ./wood as woods { Branch, BranchId, Bud }

// A tree puts up with the loss of one part in this many. One new shoot on old wood can become a
// whole limb, so any answer to less would be out of proportion.
const tolerated_part = 10

// Each season it regrows at least one part in this many of the rest.
const yearly_part = 8

// How much of a wound's pull reaches the next bud along the wood.
const wound_falloff = 0.6

pub data Loss {
  // The millimetres of wood that were cut, and that growth hasn't made up since.
  length: Size = 0,
  // The branches that were cut, which are forgotten once the whole length is made up.
  branches: List<BranchId> = [],
  // What the tree grew in the first season of its present run of regrowth.
  first_flush: Units = 0,
  // How much of last season's growth has been cut, up to two thirds of that first flush.
  recut: Units = 0,
}

pub fn Loss.add(edit self, wood: [Branch], cut: [BranchId]) {
  proved require every id in cut { id < wood.size }
  proved require @length + woods.length_of(cut, wood) <= woods.most_wood
  claim never panics
  claim @length == old @length + woods.length_of(cut, wood) and @branches == old @branches + cut

  @length += cut.sum(id => wood[id].length)
  @branches.extend(cut)
  new_shoots = cut.sum(id => if wood[id].age == 0 { wood[id].length } else { 0 })
  @recut = min(@recut + new_shoots, @first_flush * 2 / 3)
}

// Ends a season. `was_short` says whether the tree wanted any regrowth in it.
pub fn Loss.make_up(edit self, grown: Units, was_short: Bool) {
  claim @length == max(old @length - grown, 0)
  claim every id in @branches { (old @branches).has(id) }

  if not was_short { @first_flush = 0 } else if @first_flush == 0 { @first_flush = grown }
  @recut = 0
  @length = max(@length - grown, 0)
  if @length == 0 { @branches.clear() }
}

// Returns how many millimetres the tree wants its dormant buds to grow this season.
pub fn Loss.wanted(self, wood: [Branch]) -> Size {
  proved require woods.total_length(wood) <= woods.most_wood and @length <= woods.most_wood
  claim never panics
  claim (result > 0) == is_over_a_tenth(@length, woods.standing_length(wood))
  claim covers_an_eighth(result, @length, woods.standing_length(wood))

  if @length == 0 { return 0 }
  tolerated = (woods.living_length(wood) + @length) / tolerated_part
  if @length <= tolerated { return 0 }

  // A young head's first flush comes from tips and strong buds that it won't have again, and can be
  // over twice the yearly part. So regrowth that's cut is grown again, or a pollard would fall off.
  max((@length - tolerated).ceil_div(yearly_part), @recut)
}

// Returns the shoots that it takes, besides the `usual` ones, for dormant buds to grow what's
// wanted. A few buds get full shares, since thin ones for them all might wake none. The usual
// shoots have to be trimmed, so that what they can't use is left for the others.
pub fn plan(
  wood: [Branch],
  loss: Loss,
  wanted: Size,
  usual: [Shoot],
  available: Units,
  form: Form,
) -> List<Shoot> {
  proved require usual.sum(shoot => shoot.share) <= available
  proved require every shoot in usual { shoot.share == cost(shoot, form) }
  proved require woods.is_connected(wood) and every id in loss.branches { id < wood.size }
  claim never panics
  claim usual.sum(shoot => shoot.share) + result.sum(shoot => shoot.share) <= available
  claim every shoot in result { sprouting.is_allowed(shoot, wood, form) }
  claim sprouting.has_no_bud_twice(result)
  claim every shoot in result {
    shoot.bud.kind is :side and not sprouting.grows(usual, shoot.bud)
  }

  claim if wanted == 0 { result.is_empty() }
  claim every shoot in result { shoot.share == cost(shoot, form) }

  // It stops short of what's wanted only when it runs out of buds or of growth.
  claim woken_length(usual) + woken_length(result) >= wanted
    or is_spent(usual + result, available, form)
    or every id, branch in wood {
      bud = Bud { branch: id, kind: :side }
      if sprouting.can_wake(branch, form) {
        sprouting.grows(usual, bud) or sprouting.grows(result, bud)
      }
    }

  woken = usual.filter(shoot => shoot.bud.kind is :side)
  var still_wanted = wanted - woken.sum(shoot => shoot.length)
  if still_wanted <= 0 { return [] }

  // The tree keeps its reserve, unless the rest is too little to wake even one bud.
  least_share = sprouting.least_share(:side, form)
  budget = max(sap.spendable(available), min(least_share, available))
  var unspent = budget - usual.sum(shoot => shoot.share)

  var shoots = List<Shoot>()
  ids = next_to_wake(wood, loss, woken, form)
  for at, id in ids {
    invariant shoots.size == at
      and every each, shoot in shoots { shoot.bud == Bud { branch: ids[each], kind: :side } }
    invariant still_wanted == wanted - woken_length(usual) - woken_length(shoots)

    if still_wanted <= 0 or unspent < least_share { break }
    share = min(max(min(still_wanted, form.longest_shoot), least_share), unspent)
    length = sprouting.shoot_length(wood[id], :side, share, form)
    shoot = Shoot { bud: Bud { branch: id, kind: :side }, share, length }.trimmed(form)
    shoots.push(shoot)
    unspent -= shoot.share
    still_wanted -= length
  }

  shoots
}

// Returns the branches whose dormant buds could wake and haven't, with those by the wounds first.
fn next_to_wake(wood: [Branch], loss: Loss, woken: [Shoot], form: Form) -> List<BranchId> {
  proved require woods.is_connected(wood) and every id in loss.branches { id < wood.size }
  claim never panics
  claim every id in result { id < wood.size and sprouting.can_wake(wood[id], form) }
  claim every later in 0..result.size {
    every earlier in 0..later { result[earlier] != result[later] }
  }

  claim every id in result {
    every shoot in woken { shoot.bud.branch != id }
  }

  claim every id, branch in wood {
    if sprouting.can_wake(branch, form) {
      result.has(id) or any shoot in woken { shoot.bud.branch == id }
    }
  }

  awake = Set.of(woken.map(shoot => shoot.bud.branch))
  var ids = List<BranchId>()
  for id, branch in wood {
    if sprouting.can_wake(branch, form) and not awake.has(id) { ids.push(id) }
  }

  pulls = find_pulls(wood, loss.branches)
  ids.sort_by(id => -pulls[id])
  ids
}

// Returns the strongest pull of any wound on each branch. A thick wound pulls harder than a thin
// one, and each fades along the wood, both toward the roots and away from them.
fn find_pulls(wood: [Branch], cut: [BranchId]) -> List<F64> {
  proved require woods.is_connected(wood) and every id in cut { id < wood.size }
  claim never panics
  claim result.size == wood.size

  var pulls = List.filled(wood.size, 0.0)
  for id in cut { pulls[id] = F64(wood[id].thickness) }
  for id, branch in reverse wood {
    bud = branch.origin else continue
    pulls[bud.branch] = max(pulls[bud.branch], pulls[id] * wound_falloff)
  }

  for id, branch in wood {
    bud = branch.origin else continue
    pulls[id] = max(pulls[id], pulls[bud.branch] * wound_falloff)
  }

  pulls
}

// A loss's excess is the part of it that's over a tenth of the standing wood and the loss together.
// This is ten times that, so that nothing is rounded.
spec fn tenfold_excess(lost: Int, standing: Int) -> Int { lost * 10 - (standing + lost) }

pub spec fn is_over_a_tenth(lost: Int, standing: Int) -> Bool { tenfold_excess(lost, standing) > 0 }

// Whether a length is at least an eighth of a loss's excess, which is one season's regrowth.
pub spec fn covers_an_eighth(length: Int, lost: Int, standing: Int) -> Bool {
  length * 8 * 10 >= tenfold_excess(lost, standing)
}

// How much the dormant buds among these shoots grew.
pub spec fn woken_length(shoots: [Shoot]) -> Int {
  shoots.filter(shoot => shoot.bud.kind is :side).sum(shoot => shoot.length)
}

// Whether these shoots leave too little to wake one more bud. A quarter of what's available may be
// held back, but not if nothing grows.
pub spec fn is_spent(shoots: [Shoot], available: Int, form: Form) -> Bool {
  held_back = if shoots.size == 0 { 0 } else { available / 4 }
  available - held_back - shoots.sum(shoot => cost(shoot, form)) <= form.wake_threshold
}
