// What a cut leaves for the tree to grow from.

import pruning { Branch }
import ./orchard { branch_of, child, grow_for, grown, living_length, next_season, top_at }

test "a tree that was topped once survives a lower topping" {
  set_time_limit(120s)
  seed = u64(each(1..=20))
  var tree = grown(30, seed)
  _ = top_at(edit tree, each(1200, 2000))
  _ = grow_for(edit tree, 20, seed)

  uncut_length = living_length(tree)
  _ = top_at(edit tree, 600)
  lost = uncut_length - living_length(tree)
  expect next_season(tree, seed).woke.size > 0
  expect grow_for(edit tree, 10, seed) * 10 >= lost
}

test "a wound whose side shoot was shed gains a weak bud" {
  var tree = grown(40, 7)
  expect tree.branches().size == 8560 and living_length(tree) == 975_875
  was = branch_of(tree, 2)
  expect not was.has_bud(:side) and child(tree, was, :side) is none

  _ = tree.cut(3)
  now = branch_of(tree, 2)
  expect now == Branch { ..was, has_side_bud: true, is_bud_weak: true, facing: now.facing }
  expect (now.facing.dot(was.facing) - tree.form.bud_turn.to_radians().cos()).abs() < 1e-9
}

test "a wound that has a living side shoot doesn't change" {
  var tree = grown(40, 7)
  was = branch_of(tree, 6)
  expect child(tree, was, :side) is not none
  expect branch_of(tree, 7).origin?.branch == 6

  _ = tree.cut(7)
  expect branch_of(tree, 6) == was
}
