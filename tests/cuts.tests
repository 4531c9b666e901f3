// What a cut takes, and which buds it wakes.

import pruning { Bud, Form, Removal, Season, Tree }
import ./orchard { any_seed, branch_of, grown, height, is_side_shoot, next_season, trunk }

test "a cut is refused for a branch that isn't there" {
  var tree = grown(1, 1)
  expect tree.cut(1) == Removal {
    branches: [1, 2],
    buds: [
      Bud { branch: 1, kind: :side },
      Bud { branch: 2, kind: :tip },
      Bud { branch: 2, kind: :side },
    ],
  }

  expect tree.cut(1) fails :already_removed(1)
  expect tree.cut(2) fails :already_removed(2)
  expect tree.cut(3) fails :no_such_branch(3)
  expect tree.cut(-1) fails :no_such_branch(-1)
}

test "a felled tree grows nothing, and keeps its store" {
  var tree = grown(4, 1)
  stored = tree.stored
  _ = tree.cut(0)
  report = tree.grow(Season { seed: 1 })
  expect tree.branches() == [] and report.shoots == [] and report.stored == stored
}

test "a pole with full dominance has no side shoots until it's topped" {
  var tree = grown(4, 1, Form { dominance: 100, wobble: 0 })
  expect trunk(tree).size == tree.branches().size
  expect next_season(tree, 1).woke == []

  stem = trunk(tree)
  _ = tree.cut(stem[8].id)
  expect next_season(tree, 1).woke == [Bud { branch: stem[7].id, kind: :side }]
}

test "heading back a limb wakes old buds below the cut" {
  seed = any_seed()
  var tree = grown(7, seed)
  stem = trunk(tree)
  at = stem.find_last_where(branch => branch.age >= 2 and branch.has_bud(:side))
    else panic("the trunk has no old bud")
  bud = Bud { branch: stem[at].id, kind: :side }
  expect not next_season(tree, seed).woke.has(bud)

  _ = tree.cut(stem[at + 1].id)
  expect next_season(tree, seed).shoots.any(shoot => shoot.bud == bud and shoot.length == 600)
}

test "heading a young shoot wakes the bud below the cut, and thinning it out is quieter" {
  seed = any_seed()
  tree = grown(each(5, 12), seed)
  first = tree.branches().last_where(branch => {
    is_side_shoot(branch) and branch.age == 0 and tree.limb(branch.id).size >= 3
  }) else panic("the tree has no long young shoot")

  var headed = copy tree, thinned = copy tree
  _ = headed.cut(first.id + 2)
  _ = thinned.cut(first.id)
  expect next_season(headed, seed).woke.has(Bud { branch: first.id + 1, kind: :side })
  expect not next_season(thinned, seed).woke.any(bud => first.origin == bud)
}

test "a leader that's cut in the shade may wake nothing for a few seasons" {
  var tree = grown(8, 7)
  expect branch_of(tree, 2500).origin == Bud { branch: 2499, kind: :tip }
  _ = tree.cut(2500)
  expect tree.light()[2499] == 23

  for wakes in [false, false, true] {
    expect tree.grow(Season { seed: 7 }).woke.has(Bud { branch: 2499, kind: :side }) == wakes
  }
}

test "many cuts give the same tree, whether they're made at once or one by one" {
  tree = grown(12, 7)
  ids = tree.branches()
    .filter(branch => is_side_shoot(branch) and branch.thickness > 20_000)
    .map(branch => branch.id)
  expect ids.size == 12

  var at_once = copy tree, one_by_one = copy tree
  _ = at_once.cut_where(branch => ids.has(branch.id))
  for id in ids.reversed() { _ = one_by_one.cut(id) }

  report = at_once.grow(Season { seed: 7 })
  expect report.woke.size == 151 and report.handed_out == 83_531
  expect one_by_one.grow(Season { seed: 7 }) == report
  expect at_once.branches().size == 1901 and one_by_one.branches() == at_once.branches()
}

test "a hedge that's clipped each year is denser than one that's left" {
  seed = any_seed()
  var hedge = Tree.plant()
  for _ in 0..9 {
    _ = hedge.grow(Season { seed })
    _ = hedge.cut_where(branch => branch.end.y > 1000.0)
  }

  expect height(hedge) <= 1000.0
  expect hedge.branches().size
    > 2 * grown(9, seed).branches().count(branch => branch.end.y <= 1000.0)
}

test "a hedge survives thirty years of clipping" {
  seed = any_seed()
  var hedge = Tree.plant()
  for _ in 0..30 {
    _ = hedge.grow(Season { seed })
    _ = hedge.cut_where(branch => branch.end.y > 1000.0 or branch.end.xz().length() > 600.0)
  }

  expect hedge.branches().count(branch => branch.has_leaves()) > 20
}
