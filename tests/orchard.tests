// Helpers that the tests in this folder share.

import pruning { Branch, BudKind, Form, Fruiting, Point, Report, Season, Tree }
import vectors { vec3 }

// One coordinate of a generated direction. With so few values, many are level, upright or zero.
pub type Coordinate = Int where -2 <= it <= 2

pub const level: Point = vec3(1.0, 0.0, 0.0)

// The direction at this many degrees above level.
pub fn sloping(degrees: F64) -> Point {
  vec3(degrees.to_radians().cos(), degrees.to_radians().sin(), 0.0)
}

// Runs the test once for each of five seeds.
pub fn any_seed() -> u64 { u64(each(1..=5)) }

pub fn grown(seasons: Int, seed: u64, form: Form = Form {}) -> Tree {
  var tree = Tree.plant(form)
  for _ in 0..seasons { _ = tree.grow(Season { seed }) }
  tree
}

pub fn fruit_tree(seasons: Int, fruiting: Fruiting = Fruiting {}) -> Tree {
  grown(seasons, 7, Form { fruiting })
}

pub fn blossoms(tree: Tree) -> List<Size> {
  tree.branches().filter(branch => branch.has_blossom).map(branch => branch.id)
}

// What would happen in the next season. The tree itself is left as it is.
pub fn next_season(tree: Tree, seed: u64) -> Report {
  var future = copy tree
  future.grow(Season { seed })
}

// Every branch that the tree has ever had, each at its own id.
pub fn history(tree: Tree) -> List<Branch> {
  var all = List<Branch>()
  while tree.branch(all.size) is some(branch) { all.push(branch) }
  all
}

pub fn branch_of(tree: Tree, id: Int) -> Branch {
  tree.branch(id) else panic("there's no such branch")
}

pub fn is_side_shoot(branch: Branch) -> Bool { branch.origin?.kind == :side }

// The living branch that grew from one of a branch's buds.
pub fn child(tree: Tree, parent: Branch, kind: BudKind) -> Branch? {
  tree.branches().first_where(branch => {
    branch.origin is some(bud) and bud.branch == parent.id and bud.kind == kind
  })
}

// A branch, and the chain of leaders beyond it.
pub fn stem_from(tree: Tree, first: Branch) -> List<Branch> {
  var stem: List<Branch> = [first]
  while child(tree, stem[stem.size - 1], :tip) is some(next) { stem.push(next) }
  stem
}

pub fn trunk(tree: Tree) -> List<Branch> { stem_from(tree, tree.branches()[0]) }

pub fn height(tree: Tree) -> F64 {
  var top = 0.0
  for branch in tree.branches() { top = max(top, branch.end.y) }
  top
}

// How far its branches are from the upright through their middle, on average.
pub fn spread(tree: Tree) -> F64 {
  places = tree.branches().map(branch => branch.end.xz())
  var middle = places[0].scale(0.0), mean = 0.0
  for place in places { middle += place.scale(1.0 / F64(places.size)) }
  for place in places { mean += (place - middle).length() / F64(places.size) }
  mean
}

pub fn living_length(tree: Tree) -> Int { tree.branches().sum(branch => branch.length) }

// Grows the tree on, and returns what it handed out.
pub fn grow_for(edit tree: Tree, seasons: Int, seed: u64) -> Int {
  var handed_out = 0
  for _ in 0..seasons { handed_out += tree.grow(Season { seed }).handed_out }
  handed_out
}

// Cuts every branch that ends above this height, and returns the ids of the head that's left.
pub fn top_at(edit tree: Tree, millimetres: Int) -> Set<Size> {
  _ = tree.cut_where(branch => branch.end.y > F64(millimetres))
  Set.of(tree.branches().map(branch => branch.id))
}

// Whether it has a dormant bud within reach, which won't die of age before it can grow.
pub fn has_bud_to_wake(tree: Tree) -> Bool {
  tree.branches().any(branch => {
    is_too_old = tree.form.bud_life is some(life) and branch.age >= life
    branch.has_bud(:side) and branch.distance < tree.form.reach and not is_too_old
  })
}

// A tree that has lost a fifth of its wood grows in the next season, if it has a bud and enough
// growth to wake one.
pub fn check_grows_back(tree: Tree, uncut_length: Int, season: Season) {
  lost = uncut_length - living_length(tree)
  if lost * 5 < uncut_length or not has_bud_to_wake(tree) { return }

  var future = copy tree
  report = future.grow(season)
  expect report.shoots.size > 0 or report.available <= tree.form.wake_threshold
}
