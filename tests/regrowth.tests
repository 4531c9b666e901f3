// How a tree answers when it loses wood to cuts.

import pruning { Branch, Form, Removal, Season, Tree }
import ./orchard { grow_for, grown, living_length, next_season }

fn is_side_shoot(branch: Branch) -> Bool { branch.origin?.kind == :side }

// How many branches were cut, and how long they were in all.
fn measure(tree: Tree, removal: Removal) -> (Int, Int) {
  lost = removal.branches.filter_map(id => tree.branch(id))
  (lost.size, lost.sum(branch => branch.length))
}

test "an old tree answers the loss of its thickest side limb, and then comes to rest" {
  var tree = grown(40, 7)
  removal = tree.cut(14)
  expect measure(tree, removal) == (4000, 463_075)
  expect next_season(tree, 7).woke.size > 0
  expect grow_for(edit tree, 10, 7) >= 46_308

  _ = grow_for(edit tree, 50, 7)
  expect next_season(tree, 7).handed_out < 1000
}

test "a grown tree answers the loss of all its big side limbs" {
  var tree = grown(20, 1)
  removal = tree.cut_where(branch => is_side_shoot(branch) and branch.thickness > 30_000)
  expect measure(tree, removal) == (7921, 936_674)
  expect next_season(tree, 1).woke.size > 0
  expect grow_for(edit tree, 10, 1) >= 93_668
}

test "an old tree answers when it's cut back to one low side limb" {
  var tree = grown(40, 3)
  removal = tree.cut(3)
  expect measure(tree, removal) == (7338, 828_557)
  expect next_season(tree, 3).woke.size > 0
  expect grow_for(edit tree, 10, 3) >= 82_856
}

test "an old tree hardly answers the loss of a twig" {
  var tree = grown(40, 7)
  removal = tree.cut(4685)
  expect measure(tree, removal).1 == 148
  expect grow_for(edit tree, 10, 7) <= 5000
}

test "an old tree that's never cut stays at rest" {
  var tree = grown(40, 7)
  expect tree.branches().size == 8560 and living_length(tree) == 975_875 and tree.stored == 300_000
  expect grow_for(edit tree, 30, 7) == 0
}

test "an old tree whose dormant buds have died can't answer" {
  var tree = grown(40, 7, Form { bud_life: 3 })
  limb = tree.branches().filter(is_side_shoot).max_by(branch => branch.thickness)
    else panic("the tree has no side limb")
  expect tree.cut(limb.id).branches.size == 3563
  for _ in 0..10 { expect tree.grow(Season { seed: 7 }).woke == [] }
}
