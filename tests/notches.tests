// How long a notch lasts, and what a notched bud grows.

import pruning { Bud, Form, Season, Tree }
import vectors { vec3 }
import ./orchard { grown, next_season }

fn notched(take tree: Tree, ids: [Int]) -> Tree {
  for id in ids { tree.notch(id) }
  tree
}

fn notches(tree: Tree) -> List<Size> {
  tree.branches().filter(branch => branch.is_notched).map(branch => branch.id)
}

fn side_bud(branch: Size) -> Bud { Bud { branch, kind: :side } }

test "notching twice is the same as notching once" {
  once = notched(grown(4, 7), [3])
  twice = notched(grown(4, 7), [3, 3])
  expect notches(once) == [3] and twice.branches() == once.branches()
  expect next_season(twice, 7) == next_season(once, 7)
}

test "a notch is refused with a reason, and then changes nothing" {
  var tree = grown(4, 7)
  _ = tree.cut(9)
  before = copy tree
  expect tree.notch(2) fails :no_dormant_bud(2)
  expect tree.notch(5000) fails :no_such_branch(5000)
  expect tree.notch(-1) fails :no_such_branch(-1)
  expect tree.notch(9) fails :already_removed(9)
  expect tree.branches() == before.branches() and tree.branch(9) == before.branch(9)
  expect next_season(tree, 7) == next_season(before, 7)
}

test "a notch outlasts a tie, and a cut further out" {
  var tree = notched(grown(4, 7), [14])
  tree.tie(14, vec3(-1.0, 0.0, 0.0))
  _ = tree.cut(15)
  expect notches(tree) == [14]

  _ = tree.cut(14)
  expect tree.branch(14)?.is_notched == false
}

test "a notch goes when its bud grows, and the bud at a later wound has none" {
  var tree = notched(grown(4, 7), [87])
  expect tree.grow(Season { seed: 7 }).woke.has(side_bud(87)) and notches(tree) == []

  _ = tree.cut_where(branch => branch.origin == side_bud(87))
  expect tree.branch(87)?.has_side_bud == true and notches(tree) == []
}

test "a notched bud still dies of age" {
  var tree = notched(grown(4, 7, Form { bud_life: 4 }), [0])
  report = tree.grow(Season { seed: 7 })
  expect report.died.has(side_bud(0)) and not report.woke.has(side_bud(0))
  expect notches(tree) == []
}

test "a notched bud is still shed with its wood" {
  var tree = grown(12, 7)
  plain = next_season(tree, 7)
  bud = plain.died.first_where(each => each.kind is :side) else panic("the tree sheds a bud")
  tree.notch(bud.branch)
  report = tree.grow(Season { seed: 7 })
  expect report.shed == plain.shed and report.died == plain.died and report.woke == plain.woke
  expect tree.branch(bud.branch)?.is_notched == false
}
