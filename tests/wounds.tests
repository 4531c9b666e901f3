// What a cut leaves for the tree to grow from.

import pruning { Branch, Form }
import vectors { vec3 }
import ./orchard { branch_of, child, grow_for, grown, living_length, next_season, top_at }

test "a tree that was topped once survives a lower topping" {
  set_time_limit(120s)
  seed = u64(each(1..=20))
  var tree = grown(30, seed)
  _ = top_at(edit tree, each(1200, 2000))
  _ = grow_for(edit tree, 20, seed)

  uncut_length = living_length(tree)
  _ = top_at(edit tree, 600)
  lost = uncut_length - living_length(tree)
  expect next_season(tree, seed).woke.size > 0
  expect grow_for(edit tree, 10, seed) * 10 >= lost
}

test "a wound whose side shoot was shed gains a weak bud" {
  var tree = grown(40, 7)
  expect tree.branches().size == 8560 and living_length(tree) == 975_875
  was = branch_of(tree, 2)
  expect not was.has_bud(:side) and child(tree, was, :side) is none

  _ = tree.cut(3)
  now = branch_of(tree, 2)
  expect now == Branch { ..was, has_side_bud: true, is_bud_weak: true, facing: now.facing }
  expect (now.facing.dot(was.facing) - tree.form.bud_turn.to_radians().cos()).abs() < 1e-9
}

test "a wound that has a living side shoot doesn't change" {
  var tree = grown(40, 7)
  was = branch_of(tree, 6)
  expect child(tree, was, :side) is not none
  expect branch_of(tree, 7).origin?.branch == 6

  _ = tree.cut(7)
  expect branch_of(tree, 6) == was
}

test "the new bud at a wound is one turn further round the stem" {
  var tree = grown(1, 1, Form { wake_threshold: 2, bud_turn: 90.0 })
  stem = tree.branches()[0]
  shoot = child(tree, stem, :side) else panic("the seedling's side bud didn't wake")
  _ = tree.cut(shoot.id)

  stub = tree.branches()[0]
  expect stem.facing == vec3(1.0, 0.0, 0.0) and not stem.has_bud(:side)
  expect (stub.facing - vec3(0.0, 0.0, -1.0)).length() < 1e-9 and stub.has_bud(:side)
}
