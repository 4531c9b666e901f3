// Which buds grow, and the wood that they make.

import random { Rng }
import vectors { vec3 }
import ./form { Form, Units }
import ./sap { Shares }
import ./shade as shading { Shade }
import ./turning { square_to, turned }
import ./wood {
  Branch, BranchId, Bud, BudKind, Point, bears, differs_only_in_blossom, endures,
  has_one_shoot_per_bud, is_connected, is_joined, total_length, up,
}

// How far a branch turns toward the brighter side, and with the most climb or wobble.
const light_pull = 0.4
const climb_pull = 0.5
const wobble_pull = 0.4

// One bud's growth in one season. It used `length` units of its share, and the rest was stored.
pub data Shoot { bud: Bud, share: Units, length: Units }

pub data Plan { shoots: List<Shoot> = [], unused: Size = 0 }

// Decides what each bud makes of its share.
pub fn plan(wood: [Branch], shares: [Shares], form: Form) -> Plan {
  proved require shares.size == wood.size
    and shares.sum(each => each.tip + each.side) <= 1_000_000_000
  claim never panics
  claim result.shoots.sum(shoot => shoot.length) + result.unused
    == shares.sum(each => each.tip + each.side)
  claim result.shoots.sum(shoot => shoot.share) <= shares.sum(each => each.tip + each.side)
  claim has_no_bud_twice(result.shoots)
  claim every shoot in result.shoots {
    is_allowed(shoot, wood, form) and shoot.share == shares[shoot.bud.branch].of(shoot.bud.kind)
  }

  // No tip with room to grow rests on a share that would pay for the longest shoot.
  claim every id, branch in wood {
    if branch.has_bud(:tip)
        and branch.distance < form.reach
        and shares[id].tip >= form.longest_shoot {
      grows(result.shoots, Bud { branch: id, kind: :tip })
    }
  }

  var planned = Plan {}
  for id, branch in wood {
    // The prover can find this by itself, but only after a long search.
    invariant planned.shoots.sum(shoot => shoot.length) + planned.unused
      == shares[..id].sum(each => each.tip + each.side)
    invariant has_no_bud_twice(planned.shoots)
      and every shoot in planned.shoots { shoot.bud.branch < id }

    planned.offer(branch, Bud { branch: id, kind: :tip }, shares[id].tip, form)
    planned.offer(branch, Bud { branch: id, kind: :side }, shares[id].side, form)
  }

  planned
}

fn Plan.offer(edit self, branch: Branch, bud: Bud, share: Units, form: Form) {
  length = shoot_length(branch, bud.kind, share, form)
  if length > 0 { @shoots.push(Shoot { bud, share, length }) }
  @unused += share - length
}

// Whether a branch has a dormant bud that sap can reach.
pub fn can_wake(branch: Branch, form: Form) -> Bool {
  branch.has_bud(:side) and branch.distance < form.reach
}

pub fn shoot_length(branch: Branch, kind: BudKind, share: Units, form: Form) -> Units {
  // A dormant bud with sap to grow on wakes exactly when its share passes the threshold.
  claim if kind is :side and branch.has_bud(:side) and branch.distance < form.reach {
    (result > 0) == (share > form.wake_threshold)
  }

  if share < least_share(kind, form) or not branch.has_bud(kind) { return 0 }
  usable(branch, share, form)
}

// How much of a share a bud on this branch could turn into wood.
pub fn usable(branch: Branch, share: Units, form: Form) -> Units {
  room = max(form.reach - branch.distance, 0)
  min(share, min(form.longest_shoot, room))
}

// The smallest share that a bud grows on.
pub fn least_share(kind: BudKind, form: Form) -> Size {
  match kind {
    :tip => min(form.bud_spacing.ceil_div(2), form.longest_shoot)
    :side => form.wake_threshold + 1
  }
}

// Returns the same shoot, with no more of its share than the bud needs to grow it.
pub fn Shoot.trimmed(self, form: Form) -> Shoot {
  Shoot { ..self, share: min(@share, max(@length, least_share(@bud.kind, form))) }
}

pub fn woken_buds(shoots: [Shoot]) -> List<Bud> {
  claim every shoot in shoots {
    if shoot.bud.kind is :side { result.has(shoot.bud) }
  }

  shoots.filter(shoot => shoot.bud.kind is :side).map(shoot => shoot.bud)
}

// Adds a season's shoots to the wood.
pub fn sprout_all(
  edit wood: List<Branch>,
  shoots: [Shoot],
  form: Form,
  shade: Shade,
  edit rng: Rng,
) {
  proved require is_connected(wood) and has_no_bud_twice(shoots)
  proved require is_joined(wood) and has_one_shoot_per_bud(wood)
  proved require every shoot in shoots { is_allowed(shoot, wood, form) }
  claim never panics except [shading.coordinate_of, square_to]

  claim is_connected(wood) and endures(old wood, wood)
  claim total_length(wood) == total_length(old wood) + shoots.sum(shoot => shoot.length)
  claim grew_from(shoots, old wood.size, wood) and has_lengths_of(shoots, old wood.size, wood)
  claim only_adds_wood(old wood, wood) and uses_buds(shoots, old wood, wood)
  claim is_joined(wood) and has_one_shoot_per_bud(wood)
  claim every id, was in old wood { wood[id].fate == was.fate }
  claim if shoots.is_empty() { identical(wood, old wood) }

  for at, shoot in shoots {
    invariant only_adds_wood(old wood, wood) and uses_buds(shoots[..at], old wood, wood)

    // No bud comes twice, so a later shoot adds nothing to the length of an earlier one.
    invariant has_lengths_of(shoots[..at], old wood.size, wood)

    spec before = wood
    sprout(edit wood, shoot, form, shade, edit rng)
    proof shoot_adds_its_length(before, wood, old wood.size, shoot)
  }
}

// Adds a shoot to the wood, as a chain of branches of about the same length. The buds on its
// lowest third are weak.
fn sprout(edit wood: List<Branch>, shoot: Shoot, form: Form, shade: Shade, edit rng: Rng) {
  proved require is_connected(wood) and is_joined(wood) and has_one_shoot_per_bud(wood)
  proved require bears(wood, shoot.bud) and shoot.length > 0
  proved require wood[shoot.bud.branch].distance + shoot.length <= form.reach
  claim never panics except [shading.coordinate_of, square_to]
  claim is_connected(wood) and endures(old wood, wood)
  claim only_adds_wood(old wood, wood) and uses_buds([shoot], old wood, wood)
  claim total_length(wood) == total_length(old wood) + shoot.length
  claim is_joined(wood) and has_one_shoot_per_bud(wood)
  claim is_chain(wood, old wood.size, shoot.bud)

  count = max(shoot.length / form.bud_spacing, 1)
  var bud = shoot.bud, left = shoot.length
  for piece in 0..count {
    invariant wood.size == old wood.size + piece and (piece < count or left == 0)
    invariant bud == if piece == 0 { shoot.bud } else { Bud { branch: wood.size - 1, kind: :tip } }
    invariant is_connected(wood) and endures(old wood, wood) and bears(wood, bud)
    invariant is_joined(wood) and has_one_shoot_per_bud(wood)
    invariant only_adds_wood(old wood, wood) and left >= count - piece
    invariant uses_buds(if piece == 0 { [] } else { [shoot] }, old wood, wood)
    invariant wood[bud.branch].distance + left <= form.reach
    invariant total_length(wood) + left == total_length(old wood) + shoot.length

    length = left / (count - piece)
    id = wood.size
    var branch = new_branch(id, wood[bud.branch], bud, length, form, shade, edit rng)
    branch.is_bud_weak = count > 1 and piece * 3 < count
    wood[bud.branch].use_up(bud.kind)
    wood.push(branch)
    bud = Bud { branch: id, kind: :tip }
    left -= length
  }
}

fn new_branch(
  id: BranchId,
  parent: Branch,
  bud: Bud,
  length: Units,
  form: Form,
  shade: Shade,
  edit rng: Rng,
) -> Branch {
  chance = vec3(rng.float() - 0.5, rng.float() - 0.5, rng.float() - 0.5).scale(2.0)
  pull = up.scale(climb_pull * F64(form.climb) / 100.0)
    + chance.scale(wobble_pull * F64(form.wobble) / 100.0)
    + shade.toward_light(parent.end).scale(light_pull)

  course = course_from(parent, bud.kind, form)
  wanted = (course + pull).normalize() else course
  direction = clear_of_ground(wanted, parent.end, F64(length))
  Branch {
    id,
    origin: bud,
    start: parent.end,
    end: parent.end + direction.scale(F64(length)),
    facing: turned(square_to(direction, parent.facing), direction, form.bud_turn.to_radians()),
    length,
    distance: parent.distance + length,
    has_tip_bud: true,
    is_bud_weak: false,
  }
}

// The way that a bud points.
fn course_from(parent: Branch, kind: BudKind, form: Form) -> Point {
  angle = match kind {
    :tip => 0.0
    :side => form.branch_angle.to_radians()
  }

  parent.direction().scale(angle.cos()) + parent.facing.scale(angle.sin())
}

// A shoot that would come within its own length of the ground runs level instead.
fn clear_of_ground(direction: Point, start: Point, length: F64) -> Point {
  if direction.y >= 0.0 or start.y + direction.y * length >= length { return direction }
  square_to(up, direction)
}

// The most that a bud this far from the ground can grow in a season.
pub spec fn full_shoot(distance: Int, form: Form) -> Int {
  min(form.longest_shoot, max(form.reach - distance, 0))
}

// A shoot costs its length, or the least share that its bud grows on if that's more. Whatever else
// the bud was sent hasn't been spent.
pub spec fn cost(shoot: Shoot, form: Form) -> Int {
  match shoot.bud.kind {
    :tip => max(shoot.length, min((form.bud_spacing + 1) / 2, form.longest_shoot))
    :side => max(shoot.length, form.wake_threshold + 1)
  }
}

// The shoot comes from a living bud on living wood, and uses all of its share that the form allows.
// If the bud was dormant, its share passed the threshold, and a tip's was enough not to rest.
pub spec fn is_allowed(shoot: Shoot, wood: [Branch], form: Form) -> Bool {
  branch = wood.get(shoot.bud.branch) else return false
  branch.fate is :living
    and 0 < shoot.length
    and shoot.length == min(shoot.share, full_shoot(branch.distance, form))
    and match shoot.bud.kind {
      :tip => branch.has_tip_bud
        and (shoot.share * 2 >= form.bud_spacing or shoot.share >= form.longest_shoot)
      :side => branch.has_side_bud and shoot.share > form.wake_threshold
    }
}

// Each shoot is allowed, no bud has two, and the plan accounts for just what's available.
pub spec fn fits(plan: Plan, wood: [Branch], available: Int, form: Form) -> Bool {
  plan.shoots.sum(shoot => shoot.share) <= available
    and plan.shoots.sum(shoot => shoot.length) + plan.unused == available
    and has_no_bud_twice(plan.shoots)
    and every shoot in plan.shoots { is_allowed(shoot, wood, form) }
}

// Each branch from `first_new` on either starts one of these shoots, or carries on a new branch.
pub spec fn grew_from(shoots: [Shoot], first_new: Int, wood: [Branch]) -> Bool {
  every id, branch in wood {
    id < first_new
      or branch.origin is some(bud)
        and ((bud.branch >= first_new and bud.kind is :tip)
          or shoots.any(shoot => shoot.bud == bud))
  }
}

// The old wood has changed in nothing but its buds, and the rest is new and living.
pub spec fn only_adds_wood(before: [Branch], after: [Branch]) -> Bool {
  after.size >= before.size and every id, now in after {
    if id < before.size {
      identical(now, Branch {
        ..before[id],
        has_tip_bud: before[id].has_tip_bud and now.has_tip_bud,
        has_side_bud: before[id].has_side_bud and now.has_side_bud,
        is_notched: before[id].is_notched and now.has_side_bud == before[id].has_side_bud,
      })
    } else {
      now.fate is :living
        and now.length > 0
        and now.age == 0
        and now.bare_seasons == 0
        and not now.has_blossom
        and not now.is_notched
    }
  }
}

pub spec fn grows(shoots: [Shoot], bud: Bud) -> Bool {
  any shoot in shoots { shoot.bud == bud }
}

// The buds that these shoots came from are gone, and the old wood's other buds are as they were.
pub spec fn uses_buds(shoots: [Shoot], before: [Branch], after: [Branch]) -> Bool {
  every bud: Bud {
    if bud.branch < before.size {
      bears(after, bud) == (bears(before, bud) and not grows(shoots, bud))
    }
  }
}

// The same goes for a whole season, in which some buds `died` as well.
pub spec fn keeps_other_buds(
  shoots: [Shoot],
  died: [Bud],
  before: [Branch],
  after: [Branch],
) -> Bool {
  every bud: Bud {
    if bud.branch < before.size {
      bears(after, bud) == (bears(before, bud) and not died.has(bud) and not grows(shoots, bud))
    }
  }
}

pub spec fn has_no_bud_twice(shoots: [Shoot]) -> Bool {
  every later in 0..shoots.size {
    every earlier in 0..later { shoots[earlier].bud != shoots[later].bud }
  }
}

// The bud on older wood that a new branch comes from, found by walking down its shoot.
spec fn source(wood: [Branch], first_new: Int, id: Int) -> Bud? {
  decreases max(id, 0)

  bud = wood.get(id)?.origin else return none
  if first_new <= bud.branch < id { source(wood, first_new, bud.branch) } else { bud }
}

// How much of the wood from `first_new` on comes from this bud.
pub spec fn length_from(bud: Bud, first_new: Int, wood: [Branch]) -> Int {
  range_list(first_new, wood.size)
    .sum(id => if source(wood, first_new, id) == bud { wood.get(id)?.length else 0 } else { 0 })
}

// Each shoot's wood is as long as it says, and no other bud has any new wood.
pub spec fn has_lengths_of(shoots: [Shoot], first_new: Int, wood: [Branch]) -> Bool {
  (every shoot in shoots { length_from(shoot.bud, first_new, wood) == shoot.length })
    and every bud: Bud { grows(shoots, bud) or length_from(bud, first_new, wood) == 0 }
}

// The wood from `start` on is one unforked shoot, which comes from the bud `first`.
spec fn is_chain(wood: [Branch], start: Int, first: Bud) -> Bool {
  0 <= start and every id in start..wood.size {
    wood[id].origin is some(bud)
      and if id == start { bud == first } else { bud.branch == id - 1 and bud.kind is :tip }
  }
}

// A new shoot adds its length to its own bud's wood, and to no other's.
proof fn shoot_adds_its_length(before: [Branch], after: [Branch], first_new: Int, shoot: Shoot) {
  require endures(before, after) and shoot.bud.branch < first_new <= before.size
  require is_chain(after, before.size, shoot.bud)
  require total_length(after) == total_length(before) + shoot.length
  claim every bud: Bud {
    length_from(bud, first_new, after)
      == length_from(bud, first_new, before) + if bud == shoot.bud { shoot.length } else { 0 }
  } by {
    prove range_list(before.size, after.size).sum(id => if source(after, first_new, id) == bud {
      after.get(id)?.length else 0
    } else {
      0
    }) == if bud == shoot.bud { shoot.length } else { 0 }
  }

  prove every id in before.size..after.size { source(after, first_new, id) == shoot.bud }
  prove total_length(after[before.size..]) == shoot.length
}

pub proof fn lengths_ignore_blossom(before: [Branch], after: [Branch], first_new: Int) {
  require differs_only_in_blossom(before, after)
  claim every bud: Bud {
    length_from(bud, first_new, after) == length_from(bud, first_new, before)
  }

  prove every id: Int {
    source(after, first_new, id) == source(before, first_new, id)
  }
}
