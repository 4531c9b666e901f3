// What each call has to do to a tree, going by what a caller can see. In each check, `before` is
// the tree's `history` from just before the call.

import pruning {
  Branch, Bud, BudKind, Form, Fruit, Percent, Point, Refusal, Removal, Report, Season, Tree,
}
import ./orchard { history, next_season }

// `cut_shoots` is the wood that grew last season, and has been cut since.
pub fn check_season(edit tree: Tree, season: Season, before: [Branch], cut_shoots: [Branch] = []) {
  stored = tree.stored
  light = tree.light()
  report = tree.grow(season)
  after = history(tree)
  new_wood = after[before.size..]

  expect report.available == stored + report.gathered and report.stored == tree.stored
  expect report.handed_out + report.stored == report.available
  expect report.handed_out == new_wood.sum(branch => branch.length) + report.crop
  expect report.shoots.sum(shoot => shoot.share) <= report.available

  // The report names just the buds that wood came from, and no dormant one had too small a share.
  sprouted = new_wood.filter_map(branch => branch.origin).filter(bud => bud.branch < before.size)
  expect report.shoots.map(shoot => shoot.bud) == sprouted
  expect report.woke == sprouted.filter(bud => bud.kind is :side)
  for shoot in report.shoots {
    expect 0 < shoot.length <= min(shoot.share, tree.form.longest_shoot)
    expect shoot.bud.kind is :tip or shoot.share > tree.form.wake_threshold
    expect after[shoot.bud.branch].is_living()
  }

  // Each bud that's gone either grew or died, and not both.
  gone = lost_buds(before, after)
  expect Set.of(sprouted + report.died) == Set.of(gone)
  expect sprouted.size + report.died.size == gone.size

  // The light that a caller can ask for says which tips will die.
  expect light.keys() == before.filter(was => was.is_living()).map(was => was.id)
  for was in before.filter(branch => branch.has_bud(:tip)) {
    has_died =
      not after[was.id].has_bud(:tip) and not sprouted.has(Bud { branch: was.id, kind: :tip })
    expect has_died == (light[was.id] < tree.form.least_light)
  }

  expect report.shed == lost_branches(before, after)
  expect report.shed.all(id => after[id].fate is :shed and not before[id].has_leaves())
  expect new_wood.all(branch => branch.is_living() and branch.age == 0 and not branch.is_notched)
  for branch in before {
    now = after[branch.id]
    expect now.start == branch.start and now.end == branch.end
    expect not now.is_living() or now.age == branch.age + 1
    expect now.is_notched == (branch.is_notched and now.has_bud(:side))
  }

  in_leaf = before.filter(branch => branch.has_leaves()) + cut_shoots
  most_gathered = in_leaf.sum(branch => branch.length) * 4 * season.sunlight / 100
  expect report.gathered <= if before[0].is_living() { most_gathered } else { 0 }
  check_carriers(before, after, in_leaf)
  check_pieces(report, new_wood, tree.form)
  check_blossom(tree, report)
  blossoms = before.filter(was => was.has_blossom).map(was => was.id)
  left = report.available - new_wood.sum(branch => branch.length)
  check_crop(report, blossoms, light, left * season.sunlight / 100 / 2, tree.form)
}

// Picks the blossoms one at a time, for as long as each could have a quarter of the full size.
fn check_crop(
  report: Report,
  blossoms: [Size],
  light: Map<Size, Percent>,
  allowance: Int,
  form: Form,
) {
  full_size = form.fruiting?.fruit_size else 1
  var waiting = copy blossoms, picked = Set<Size>()
  while allowance / (picked.size + 1) * 4 >= full_size {
    best = waiting.find_min_by(id => (100 - light[id], id)) else break
    picked.add(waiting.remove(best))
  }

  expect report.dropped == waiting
  expect report.fruits == blossoms
    .filter(id => picked.has(id))
    .map(branch => Fruit { branch, size: min(allowance / picked.size, full_size) })
  expect report.crop == report.fruits.sum(fruit => fruit.size)
}

// The tree has just grown, and has a blossom on just the wood that its habit calls for.
fn check_blossom(tree: Tree, report: Report) {
  expect history(tree).filter(now => now.has_blossom).map(now => now.id) == report.blossomed
  habit = tree.form.fruiting else {
    expect report.blossomed == []
    return
  }

  light = tree.light()
  for branch in tree.branches() {
    slope = branch.direction().y.clamp(-1.0, 1.0).asin().to_degrees().round()
    is_fit = habit.youngest <= branch.age <= habit.oldest
      and light[branch.id] >= habit.least_light
      and slope <= habit.steepest
      and branch.bare_seasons == 0
      and not report.fruits.any(fruit => fruit.branch == branch.id)
    expect branch.has_blossom == is_fit
  }
}

// Each millimetre of leafy wood adds the same area to all the living wood between it and the
// ground, and none of that is bare.
fn check_carriers(before: [Branch], after: [Branch], in_leaf: [Branch]) {
  var carried = List.filled(before.size, 0)
  for leafy in in_leaf {
    var below = some(leafy.id)
    while below is some(id) {
      carried[id] += leafy.length
      below = before[id].origin?.branch
    }
  }

  for was in before.filter(branch => branch.is_living()) {
    now = after[was.id]
    expect now.thickness == (was.thickness * was.thickness + 8000 * carried[was.id]).isqrt()
    expect now.bare_seasons == if carried[was.id] > 0 { 0 } else { was.bare_seasons + 1 }
    expect now.is_living() or now.bare_seasons >= 4
  }
}

// A shoot has a bud about every `bud_spacing`, and those on its lowest third are weak.
fn check_pieces(report: Report, new_wood: [Branch], form: Form) {
  var pieces = List<Branch>(), finished = 0
  for branch in new_wood {
    pieces.push(branch)
    if not branch.has_bud(:tip) { continue }

    expect pieces.sum(piece => piece.length) == report.shoots[finished].length
    for at, piece in pieces {
      expect piece.length < 2 * form.bud_spacing and piece.has_bud(:side)
      expect pieces.size == 1 or piece.length >= form.bud_spacing
      expect piece.is_bud_weak == (pieces.size > 1 and at * 3 < pieces.size)
    }

    pieces.clear()
    finished += 1
  }

  expect finished == report.shoots.size
}

pub fn check_cut(edit tree: Tree, id: Int, before: [Branch]) {
  expected = if before[id].is_living() { some(tree.limb(id)) } else { none }
  removal = tree.cut(id) catch :already_removed(_) {
    expect expected is none and history(tree) == before
    return
  }

  expect expected == removal.branches
  check_removal(before, history(tree), removal, branch => branch.id == id)
}

pub fn check_clip(edit tree: Tree, top: F64, before: [Branch]) {
  removal = tree.cut_where(branch => branch.end.y > top)
  check_removal(before, history(tree), removal, branch => branch.end.y > top)
}

fn check_removal(
  before: [Branch],
  after: [Branch],
  removal: Removal,
  is_chosen: fn(Branch) -> Bool,
) {
  expect after.size == before.size
  wounds = Set.of(removal.branches.filter_map(id => before[id].origin?.branch))
  sprouted = Set.of(after.filter(branch => branch.is_living()).filter_map(branch => branch.origin))
  for branch in before {
    now = after[branch.id]
    can_grow = branch.has_bud(:side) or sprouted.has(Bud { branch: branch.id, kind: :side })
    if branch.is_living() and descends(before, branch, is_chosen) {
      expect now == Branch { ..branch, fate: :cut, has_blossom: false, is_notched: false }
    } else if wounds.has(branch.id) and not can_grow {
      expect now == Branch { ..branch, has_side_bud: true, is_bud_weak: true, facing: now.facing }
    } else {
      expect now == branch
    }
  }

  branches = lost_branches(before, after)
  expect removal == Removal {
    branches,
    buds: lost_buds(before, after),
    blossoms: branches.filter(id => before[id].has_blossom),
  }
}

pub fn check_tie(edit tree: Tree, id: Int, direction: Point, before: [Branch]) {
  tree.tie(id, direction) catch refusal {
    expect history(tree) == before
    expect (refusal is :already_removed(_)) == not before[id].is_living()
    is_direction = direction.is_finite() and direction != Point.zero()
    expect (refusal is :no_direction) == (before[id].is_living() and not is_direction)
    return
  }

  after = history(tree)
  expect after.size == before.size
  longest = direction.max_abs_component()
  toward = direction.map(part => part / longest).normalize_or_zero()
  expect (after[id].direction() - toward).length() < 1e-8
  for branch in before {
    now = after[branch.id]
    if branch.is_living() and descends(before, branch, each => each.id == id) {
      // The limb keeps its shape.
      was = (branch.end - before[id].start).length()
      expect ((now.end - before[id].start).length() - was).abs() < 1e-6 * (1.0 + was)
      expect now == Branch { ..branch, start: now.start, end: now.end, facing: now.facing }
    } else {
      expect now == branch
    }
  }
}

pub fn check_thin(edit tree: Tree, id: Int, before: [Branch]) {
  unthinned = copy tree
  tree.thin(id) catch refusal {
    expect history(tree) == before and not before[id].has_blossom
    expect refusal == if before[id].is_living() { :no_blossom(id) } else { :already_removed(id) }
    return
  }

  expect before[id].has_blossom
  check_thinned(unthinned, tree, [id])
}

pub fn check_thin_above(edit tree: Tree, top: F64, before: [Branch]) {
  unthinned = copy tree
  taken = tree.thin_where(branch => branch.end.y > top)
  expect taken == before.filter(was => was.has_blossom and was.end.y > top).map(was => was.id)
  check_thinned(unthinned, tree, taken)
}

// Only those blossoms are gone, and the next season grows the same wood as it would have.
fn check_thinned(unthinned: Tree, tree: Tree, taken: [Size]) {
  var expected = history(unthinned)
  for id in taken { expected[id].has_blossom = false }
  expect history(tree) == expected and tree.stored == unthinned.stored
  if taken.is_empty() { return }

  var with_them = copy unthinned, without_them = copy tree
  expect with_them.grow(Season { seed: 1 }).shoots == without_them.grow(Season { seed: 1 }).shoots
  _ = with_them.thin_where(_ => true)
  _ = without_them.thin_where(_ => true)
  expect history(with_them) == history(without_them)
}

pub fn check_notch(edit tree: Tree, id: Int, before: [Branch]) {
  unnotched = copy tree
  is_accepted = try_notch(edit tree, id, notch_refusals(unnotched, before)[id])
  check_notched(unnotched, tree, if is_accepted { [id] } else { [] })
}

pub fn check_notch_above(edit tree: Tree, top: F64, before: [Branch]) {
  unnotched = copy tree
  refusals = notch_refusals(tree, before)
  var ids = List<Size>()
  for was in before.filter(branch => branch.has_bud(:side) and branch.end.y > top) {
    if try_notch(edit tree, was.id, refusals[was.id]) { ids.push(was.id) }
  }

  check_notched(unnotched, tree, ids)
}

fn try_notch(edit tree: Tree, id: Int, expected: Refusal?) -> Bool {
  tree.notch(id) catch refusal {
    expect expected == refusal
    return false
  }

  expect expected is none
  true
}

// Why a notch on each branch should be refused, going by what the next season does to it.
fn notch_refusals(tree: Tree, all: [Branch]) -> List<Refusal?> {
  var future = copy tree
  died = Set.of(future.grow(Season { seed: 1 }).died)
  later = history(future)
  all.map(branch => {
    id = Int(branch.id)
    if not branch.is_living() { return Refusal.already_removed(id) }
    if not branch.has_bud(:side) { return Refusal.no_dormant_bud(id) }
    if branch.distance >= tree.form.reach { return Refusal.out_of_reach(id) }
    if later[id].bare_seasons >= 4 { return Refusal.due_to_be_shed(id) }
    if died.has(Bud { branch: id, kind: :side }) { Refusal.dying_of_age(id) } else { none }
  })
}

// Only those marks are new. The next season gives those buds full shoots unless its growth runs
// short, and treats every other bud as it would have.
fn check_notched(unnotched: Tree, tree: Tree, ids: [Size]) {
  var expected = history(unnotched)
  for id in ids { expected[id].is_notched = true }
  expect history(tree) == expected and tree.stored == unnotched.stored

  plain = next_season(unnotched, 1)
  report = next_season(tree, 1)
  expect report.available == plain.available
  expect report.died == plain.died and report.shed == plain.shed
  expect unnotched_growth(report, expected) == unnotched_growth(plain, expected)

  lengths = Map.of(report.shoots, shoot => (shoot.bud, Int(shoot.length)))
  left = report.available - report.shoots.sum(shoot => shoot.share)
  for id in ids {
    bud = Bud { branch: id, kind: :side }
    full = min(tree.form.longest_shoot, tree.form.reach - expected[id].distance)
    expect full > 0 and not report.died.has(bud)
    expect lengths.get(bud) == full or left <= tree.form.wake_threshold
  }
}

fn unnotched_growth(report: Report, all: [Branch]) -> List<(Bud, Int)> {
  report.shoots
    .filter(shoot => shoot.bud.kind is :tip or not all[shoot.bud.branch].is_notched)
    .map(shoot => (shoot.bud, Int(shoot.length)))
}

pub fn check_wood_endures(before: [Branch], after: [Branch]) {
  for branch in before {
    now = after[branch.id]
    expect now.length == branch.length and now.thickness >= branch.thickness
    expect branch.is_living() or now == branch
  }
}

pub fn check_shape(tree: Tree, all: [Branch]) {
  var used_buds = Set<Bud>()
  for branch in tree.branches() {
    length = F64(branch.length)
    expect length > 0.0 and ((branch.end - branch.start).length() - length).abs() < 1e-6 * length
    expect branch.end.y >= 0.0
    expect (branch.facing.length() - 1.0).abs() < 1e-6
    expect branch.facing.dot(branch.direction()).abs() < 1e-6

    bud = branch.origin else continue
    parent = all[bud.branch]
    expect parent.is_living() and not parent.has_bud(bud.kind) and not used_buds.has(bud)
    expect branch.start == parent.end and branch.thickness <= parent.thickness
    expect branch.distance == parent.distance + branch.length and branch.distance <= tree.form.reach
    used_buds.add(bud)
  }
}

// Whether a branch is chosen, or grows from one that is, found by walking down to the ground.
fn descends(all: [Branch], branch: Branch, is_chosen: fn(Branch) -> Bool) -> Bool {
  var id = branch.id
  while not is_chosen(all[id]) { id = all[id].origin?.branch else return false }
  true
}

fn lost_branches(before: [Branch], after: [Branch]) -> List<Size> {
  before.filter(was => was.is_living() and not after[was.id].is_living()).map(was => was.id)
}

fn lost_buds(before: [Branch], after: [Branch]) -> List<Bud> {
  var buds = List<Bud>()
  for was in before {
    for kind in BudKind.all {
      if was.has_bud(kind) and not after[was.id].has_bud(kind) {
        buds.push(Bud { branch: was.id, kind })
      }
    }
  }

  buds
}
