// Where a tie puts the wood, and whether the floats that describe it hold up.

import pruning { Form, Tree }
import vectors { vec3 }
import ./orchard { grown }

test "a tie takes a direction of any length, even the one it has or the opposite" {
  var tree = grown(1, 1, Form { wobble: 0 })
  toward = each(vec3(0.6, 0.0, -0.8), vec3(0.0, 1.0, 0.0), vec3(0.0, -1.0, 0.0))
  tree.tie(2, toward.scale(each(1e-300, 1.0, 1e300)))
  expect (tree.branches()[2].direction() - toward).length() < 1e-9
}

test "a seedling that's leaning can be laid flat on the ground" {
  var tree = Tree.plant()
  tree.tie(0, vec3(F64(each(1..=9)), 3.0, 0.0))
  tree.tie(0, vec3(1.0, 0.0, 0.0))
  end = tree.branches()[0].end
  expect (end - vec3(100.0, 0.0, 0.0)).length() < 1e-9 and end.y >= 0.0
}

test "a stem that's tied again and again, the same way or back, stays where it's put" {
  var tree = grown(3, 1, Form { dominance: 100, wobble: 0 })
  (id, first, turn) = each(
    (3, vec3(2.0, 1.0, 2.0), 1.0),
    (0, vec3(2.0, 0.0, 1.0), 1.0),
    (0, vec3(2.0, 0.0, 1.0), -1.0),
    (3, vec3(9.0, 1.0, 2.0), -1.0),
  )

  var toward = first.normalize_or_zero()
  for _ in 0..100 {
    tree.tie(id, toward)
    expect (tree.branches()[id].direction() - toward).length() < 1e-12
    toward = toward.scale(turn)
  }
}
