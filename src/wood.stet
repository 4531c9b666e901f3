// The branches of a tree, and the buds on them.
//
// A tree's wood is a list in which a branch's id is its position. A branch always comes after the
// one that it grew from, so a forward pass runs from the trunk to the twigs, and a backward pass
// from the twigs to the trunk. A removed branch keeps its place, so an id is never used twice.

import vectors { Vec3, vec3 }

// A position in millimetres, or a direction. The tree stands at the origin, and y is up.
pub type Point = Vec3<F64>

pub const up: Point = vec3(0.0, 1.0, 0.0)

// The thickness of a new shoot, in micrometres.
pub const shoot_thickness = 3000

// What each millimetre of leafy shoot adds in a season to the wood that carries it, as the square
// of a diameter in micrometres. Wood is a bundle of pipes, and every leaf needs one to the roots.
const pipe_size = 8000

// How many seasons new wood keeps its leaves for.
const leafy_seasons = 2

// Past these limits, a season's arithmetic could overflow an Int. They're ten million kilometres
// of wood, counting all that was removed, and a branch that's three kilometres thick.
pub const most_wood = 10_000_000_000_000
const most_thickness = 3_000_000_000

pub fn outgrown() -> never { panic("the tree has outgrown the numbers that describe it") }

pub type BranchId = Size

// A branch starts with a bud at its end that points sideways, and is dormant. The last branch of a
// shoot also has a tip bud, which carries it onward.
pub type BudKind = tip | side

pub data Bud { branch: BranchId, kind: BudKind }

pub type Fate = living | cut | shed

// One straight piece of wood, from one bud to the next.
pub data Branch {
  id: BranchId,
  // The bud that it grew from. Only the foot of the trunk has none.
  origin: Bud?,
  fate: Fate = :living,
  start: Point,
  end: Point,
  // The way that its side bud faces: a unit vector at a right angle to the branch.
  facing: Point,
  // In millimetres.
  length: Size,
  // How many millimetres of wood lie between the ground and its end.
  distance: Size,
  // Its diameter, in micrometres.
  thickness: Size = shoot_thickness,
  // How many seasons have passed since the one in which it grew.
  age: Size = 0,
  // How many seasons running it has carried no leaves, either on it or beyond it.
  bare_seasons: Size = 0,
  // These turn false when the bud grows or dies. Any wound gains a new side bud, if it would have
  // neither one nor a living side shoot.
  has_tip_bud: Bool,
  has_side_bud: Bool = true,
  // The buds low on each season's shoot are weak, so most of them sleep until a cut wakes them.
  is_bud_weak: Bool,
  // Whether its dormant bud is notched. The notch goes when that bud grows, dies or is removed.
  is_notched: Bool = false,
  // A blossom is apart from the buds. It's set as a season ends, and is gone after the next.
  has_blossom: Bool = false,
}

pub fn Branch.is_living(self) -> Bool { @fate is :living }

// The unit vector from its start to its end.
pub fn Branch.direction(self) -> Point { (@end - @start).normalize_or_zero() }

// How steeply it rises, to the nearest degree. It's negative if the branch droops.
internal fn Branch.slope(self) -> F64 {
  span = @end - @start
  span.y.atan2(span.xz().length()).to_degrees().round()
}

// In millimetres, as positions are, for drawing.
pub fn Branch.radius(self) -> F64 { F64(@thickness) / 2000.0 }

// Whether it's living, and has a bud of this kind that has neither grown nor died.
pub fn Branch.has_bud(self, kind: BudKind) -> Bool {
  @is_living() and match kind {
    :tip => @has_tip_bud
    :side => @has_side_bud
  }
}

internal fn Branch.use_up(edit self, kind: BudKind) {
  match kind {
    :tip => @has_tip_bud = false
    :side => {
      @has_side_bud = false
      @is_notched = false
    }
  }
}

// Leaves grow on young wood, and at every living tip, even one that has stopped growing.
pub fn Branch.has_leaves(self) -> Bool { @is_living() and (@age < leafy_seasons or @has_tip_bud) }

// The upright stem that a tree starts as.
pub fn seedling(length: Size) -> Branch {
  Branch {
    id: 0,
    origin: none,
    start: Point.zero(),
    end: up.scale(F64(length)),
    facing: vec3(1.0, 0.0, 0.0),
    length,
    distance: length,
    has_tip_bud: true,
    is_bud_weak: true,
  }
}

// Whether the tree has yet to grow its first shoot.
pub fn is_seedling(wood: [Branch]) -> Bool { wood.size == 1 }

// Adds a season's age to each living branch, and a ring of wood for the leaves that it carries.
pub fn add_rings(edit wood: [Branch], leaves: [Size]) {
  proved require leaves.size == wood.size and every length in leaves { length <= most_wood }
  proved require every branch in wood { branch.age < Size.largest() }
  claim never panics except [outgrown]
  claim every id, was in old wood {
    identical(wood[id], Branch { ..was, age: wood[id].age, thickness: wood[id].thickness })
  }

  claim every id, was in old wood {
    wood[id].age == was.age + if was.fate is :living { 1 } else { 0 }
  }

  claim endures(old wood, wood)

  // A ring's area is in proportion to the leaves, so bare wood doesn't thicken.
  claim every id, was in old wood {
    area = was.thickness * was.thickness + leaves[id] * pipe_size
    now = wood[id].thickness
    if was.fate is :living { now * now <= area < (now + 1) * (now + 1) }
  }

  for id, edit branch in wood {
    if not branch.is_living() { continue }
    if branch.thickness > most_thickness { outgrown() }
    branch.age += 1
    branch.thickness = (branch.thickness * branch.thickness + leaves[id] * pipe_size).isqrt()
  }
}

// Returns the ids of a living branch and all the living wood that grows from it, in order.
pub fn limb(wood: [Branch], first: BranchId) -> List<BranchId> {
  proved require is_connected(wood) and first < wood.size
  claim never panics
  claim is_rising(result)
  claim every id in result { id < wood.size and wood[id].fate is :living }
  claim every id in 0..wood.size { result.has(id) == is_in_limb(wood, id, first) }

  var ids = List<BranchId>(), is_taken = List.filled(wood.size, false)
  for id in first..wood.size {
    invariant every each in 0..wood.size {
      is_taken[each] == (each < id and is_in_limb(wood, each, first))
        and ids.has(each) == is_taken[each]
    }

    is_attached = id == first or (wood[id].origin is some(bud) and is_taken[bud.branch])
    if is_attached and wood[id].is_living() {
      is_taken[id] = true
      ids.push(id)
    }
  }

  ids
}

// The branches that were removed, and the living buds and the blossoms that went with them. A
// blossom goes by its branch's id.
pub data Removal {
  branches: List<BranchId> = [],
  buds: List<Bud> = [],
  blossoms: List<BranchId> = [],
}

// Removes each living branch that's chosen, with all that grows from it.
pub fn remove(edit wood: [Branch], fate: Fate, is_chosen: pure fn(Branch) -> Bool) -> Removal {
  proved require is_connected(wood) and fate is not :living
  claim never panics
  claim every id, was in old wood {
    falls = was.fate is :living
      and (is_chosen(was) or (was.origin is some(bud) and wood[bud.branch].fate is not :living))
    identical(
      wood[id],
      if falls {
        Branch { ..was, fate, has_blossom: false, is_notched: false }
      } else {
        was
      },
    )
  }

  claim is_connected(wood) and endures(old wood, wood)
  claim standing_length(wood) + length_of(result.branches, old wood) == standing_length(old wood)
  claim lists_lost_branches(result.branches, old wood, wood)
  claim lists_lost_buds(result.buds, old wood, wood)
  claim lists_lost_blossoms(result.blossoms, old wood, wood)

  var removal = Removal {}
  for id in 0..wood.size {
    invariant every other in id..wood.size { identical(wood[other], (old wood)[other]) }
    invariant every other in removal.branches { other < id }
    invariant lists_lost_branches(removal.branches, old wood, wood)
    invariant lists_lost_buds(removal.buds, old wood, wood)
    invariant every other in removal.blossoms { other < id }
    invariant lists_lost_blossoms(removal.blossoms, old wood, wood)
    invariant standing_length(wood) + length_of(removal.branches, old wood)
      == standing_length(old wood)

    if not wood[id].is_living() { continue }
    has_fallen = wood[id].origin is some(bud) and not wood[bud.branch].is_living()
    if not (has_fallen or is_chosen(wood[id])) { continue }

    removal.branches.push(id)
    if wood[id].has_tip_bud { removal.buds.push(Bud { branch: id, kind: :tip }) }
    if wood[id].has_side_bud { removal.buds.push(Bud { branch: id, kind: :side }) }
    if wood[id].has_blossom { removal.blossoms.push(id) }
    wood[id].has_blossom = false
    wood[id].is_notched = false
    wood[id].fate = fate
  }

  removal
}

// Each branch is at its own id and comes after its parent, and no living one has a removed parent.
pub spec fn is_connected(wood: [Branch]) -> Bool {
  every id, branch in wood {
    branch.id == id
      and if branch.origin is some(bud) {
        bud.branch < id and (wood[bud.branch].is_living() or not branch.is_living())
      } else {
        id == 0
      }
  }
}

// Each living branch starts exactly where its parent ends.
pub spec fn is_joined(wood: [Branch]) -> Bool {
  every branch in wood {
    if branch.fate is :living and branch.origin is some(bud) {
      bud.branch < wood.size and identical(branch.start, wood[bud.branch].end)
    }
  }
}

// The bud that a living branch grew from is gone, and no other living branch grew from it.
pub spec fn has_one_shoot_per_bud(wood: [Branch]) -> Bool {
  every id, branch in wood {
    if branch.fate is :living and branch.origin is some(bud) {
      not bears(wood, bud)
        and every other in 0..id { wood[other].fate is not :living or wood[other].origin != bud }
    }
  }
}

// Whether a branch is living, and the way from it down to the ground passes through `first`.
pub spec fn is_in_limb(wood: [Branch], id: Int, first: Int) -> Bool {
  decreases max(id, 0)
  claim if result { first <= id }

  branch = wood.get(id) else return false
  branch.fate is :living
    and (id == first
      or (branch.origin is some(bud) and bud.branch < id and is_in_limb(wood, bud.branch, first)))
}

// Whether the way from a branch down to the ground passes through `first`, or did until it fell.
pub spec fn grew_out_of(wood: [Branch], id: Int, first: Int) -> Bool {
  decreases max(id, 0)
  claim if result { first <= id }

  branch = wood.get(id) else return false
  id == first
    or (branch.origin is some(bud) and bud.branch < id and grew_out_of(wood, bud.branch, first))
}

// Whether a branch counts as in leaf this season. The wood from `first_new` on grew last season,
// and counts even if it has been cut.
pub spec fn is_leafy(branch: Branch, first_new: Int) -> Bool {
  branch.id >= first_new or (branch.fate is :living and (branch.age < 2 or branch.has_tip_bud))
}

pub spec fn leafy_length(wood: [Branch], first_new: Int) -> Int {
  wood.sum(branch => if is_leafy(branch, first_new) { branch.length } else { 0 })
}

// Whether a branch is in leaf, or any that grew from it is.
pub spec fn carries_leaves(wood: [Branch], first: Int, first_new: Int) -> Bool {
  any id, branch in wood { grew_out_of(wood, id, first) and is_leafy(branch, first_new) }
}

pub spec fn has_length(wood: [Branch]) -> Bool {
  every branch in wood { branch.length > 0 }
}

pub spec fn is_standing(wood: [Branch], id: Int) -> Bool {
  wood.get(id) is some(branch) and branch.fate is :living
}

// Whether a bud is on living wood, and has neither grown nor died.
pub spec fn bears(wood: [Branch], bud: Bud) -> Bool {
  wood.get(bud.branch) is some(branch) and branch.fate is :living and match bud.kind {
    :tip => branch.has_tip_bud
    :side => branch.has_side_bud
  }
}

pub spec fn is_in_blossom(wood: [Branch], id: Int) -> Bool {
  wood.get(id) is some(branch) and branch.has_blossom
}

// The ids are just those of the branches that had a blossom and no longer do, in order.
pub spec fn lists_lost_blossoms(ids: [BranchId], before: [Branch], after: [Branch]) -> Bool {
  is_rising(ids) and every id: BranchId {
    ids.has(id) == (is_in_blossom(before, id) and not is_in_blossom(after, id))
  }
}

// The ids are just those of the branches that were living and no longer are, in order.
pub spec fn lists_lost_branches(ids: [BranchId], before: [Branch], after: [Branch]) -> Bool {
  is_rising(ids) and every id: BranchId {
    ids.has(id) == (is_standing(before, id) and not is_standing(after, id))
  }
}

// The buds are just those that were there and no longer are, once each.
pub spec fn lists_lost_buds(buds: [Bud], before: [Branch], after: [Branch]) -> Bool {
  every bud: Bud {
    buds.count_of(bud) == if bears(before, bud) and not bears(after, bud) { 1 } else { 0 }
  }
}

// The ids are in order, and none is there twice.
pub spec fn is_rising(ids: [BranchId]) -> Bool {
  every later in 0..ids.size {
    every earlier in 0..later { ids[earlier] < ids[later] }
  }
}

// No branch has become thinner or changed its length or its parent, and a removed one hasn't
// changed at all.
pub spec fn endures(before: [Branch], after: [Branch]) -> Bool {
  after.size >= before.size and every id, was in before {
    after[id].origin == was.origin
      and after[id].length == was.length
      and after[id].thickness >= was.thickness
      and (was.fate is :living or identical(after[id], was))
  }
}

// No branch has moved, and each that's still living is a season older.
pub spec fn ages_in_place(before: [Branch], after: [Branch]) -> Bool {
  after.size >= before.size and every id, was in before {
    now = after[id]
    identical((now.start, now.end), (was.start, was.end))
      and (now.fate is not :living or now.age == was.age + 1)
  }
}

pub spec fn differs_only_in_blossom(before: [Branch], after: [Branch]) -> Bool {
  after.size == before.size and every id, was in before {
    identical(after[id], Branch { ..was, has_blossom: after[id].has_blossom })
  }
}

pub fn living_length(wood: [Branch]) -> Int {
  proved require total_length(wood) <= most_wood
  claim never panics
  claim result == standing_length(wood)

  wood.sum(branch => if branch.is_living() { branch.length } else { 0 })
}

pub spec fn standing_length(wood: [Branch]) -> Int {
  wood.filter(branch => branch.fate is :living).sum(branch => branch.length)
}

pub spec fn length_of(ids: [BranchId], wood: [Branch]) -> Int {
  ids.sum(id => wood.get(id)?.length else 0)
}

pub spec fn total_length(wood: [Branch]) -> Int { wood.sum(branch => branch.length) }

pub proof fn parent_carries_leaves(wood: [Branch], child: Int, parent: Int, first_new: Int) {
  require is_connected(wood) and 0 <= child < wood.size
  require wood[child].origin is some(bud) and bud.branch == parent
  claim if carries_leaves(wood, child, first_new) { carries_leaves(wood, parent, first_new) }

  prove every id in 0..wood.size {
    if grew_out_of(wood, id, child) { grew_out_of(wood, id, parent) }
  }
}

// What's removed stays removed, so there's never less of it.
pub proof fn removed_wood_stays(before: [Branch], after: [Branch]) {
  require endures(before, after)
  claim total_length(after) - standing_length(after)
    >= total_length(before) - standing_length(before)

  prove total_length(after[..before.size]) == total_length(before)
  prove standing_length(after[..before.size]) <= standing_length(before)
  prove standing_length(after[before.size..]) <= total_length(after[before.size..])
}

// No measure of the wood or its leaves depends on the blossom.
pub proof fn measures_ignore_blossom(before: [Branch], after: [Branch], first_new: Int) {
  require differs_only_in_blossom(before, after)
  claim total_length(after) == total_length(before)
  claim standing_length(after) == standing_length(before)
  claim leafy_length(after, first_new) == leafy_length(before, first_new)
  claim every id in 0..before.size {
    carries_leaves(after, id, first_new) == carries_leaves(before, id, first_new)
  }
}
